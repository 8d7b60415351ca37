import calls
import test_tabs { css }
import server/scenarios { becomes_true, kill, move_clock, power_loss, start, wait }
import ../share/impressions { Verdict }
import ./child
import ./household { Household, answering, days_ago }
import ./main { play }
import ./diary

with scenarios

fn names(list: [Standing]) -> List<Text> { list.map(it => Text(it.activity.name)) }

test "one no more ends a favorite, however many adults thought it went well" with test_tabs {
  play(() => {
    home = Household()
    (park, mia) = (home.activity("Park"), home.child())
    for adult in [copy home.parent, home.adult("Bea", :relative), home.adult("Sam", :sitter)] {
      for ago in 0..5 { adult.send(home.recording(park, ago, :went_well)) }
    }

    for ago in [4, 3, 2] { _ = mia.send(answering(park, ago, :again)) }
    tab = home.parent.open_tab("/family/{home.id}")
    expect tab.texts(css(".group.again b")) == ["Park"]

    _ = mia.send(answering(park, 1, :no_more))
    mia.send(Server.questions.skip(park.id, days_ago(0)))
    expect becomes_true(15s, () => tab.count(css(".group.again b")) == 0)
    kill()
    start([])
    tab.reload()
    expect tab.count(css(".group.again b")) == 0 and tab.texts(css(".group.no_more b")) == ["Park"]
    expect tab.texts(css(".count")) == ["“No more” on 1 of 4 occasions"]
    expect tab.attribute(css(".tally"), "aria-label") == "Again: 3, No more: 1"
  })
}

type Stop = keeps_running | killed | power_cut

test "the last button pressed is the latest answer, even if the server's clock was set back" {
  set_time_limit(120s)
  (first, second) = each((Opinion.again, Opinion.no_more), (Opinion.no_more, Opinion.again))
  play(() => {
    home = Household()
    (park, mia) = (home.activity("Park"), home.child())
    home.parent.send(home.recording(park, 0, :went_well))
    question = Question { activity: park, day: days_ago(0) }
    _ = mia.send(Server.questions.answer(question, first))

    // The store's own time stands still through a step of under a minute, and follows a longer one.
    (step, stop) = (each(30s, 72h), each(Stop.keeps_running, :killed, :power_cut))
    if stop == :killed { kill() } else if stop == :power_cut { power_loss() }
    move_clock(-step)
    if stop != :keeps_running { start([]) }
    _ = mia.send(Server.questions.answer(question, second))

    // The order has to be right in memory, and again once it's been read from the disk.
    for _ in 0..2 {
      given = home.parent.send(Server.favorites.history(home.id, park.id)).answers
      expect given.map(it => it.opinion) == [second, first]
      expect step < 1m or given[0].at < given[1].at
      expect home.parent.send(Server.favorites.lists(home.id)).favorites.is_empty()
        == (second == :no_more)
      expect home.diary()[0].reply == :answered(second)
      kill()
      start([])
    }
  })
}

test "favorites are ranked by occasions, and not by presses" with test_tabs {
  play(() => {
    home = Household()
    mia = home.child()
    [bath, pizza, soup, zoo, _] =
      ["Bath", "Pizza", "Soup", "Zoo", "Bus"].map(name => home.activity(name)) else never
    for ago in 0..2 {
      for activity in [copy bath, copy pizza, copy zoo] {
        home.parent.send(home.recording(activity, ago, :went_badly))
      }

      _ = mia.send(answering(pizza, ago, :again))
      mia.send(Server.questions.skip(zoo.id, days_ago(ago)))
    }

    for opinion in [Opinion.again, :no_more, :again, :not_sure, :again] {
      _ = mia.send(answering(bath, 0, opinion))
    }

    _ = mia.send(answering(soup, none, :not_sure))

    tab = home.parent.open_tab("/family/{home.id}")
    expect tab.texts(css(".group.again b")) == ["Pizza", "Bath"]
    expect tab.texts(css(".count")) == ["“Again” on 2 of 2 occasions", "“Again” on 1 of 1 occasion"]
    expect tab.texts(css(".group.not_sure b")) == ["Soup"]
    expect tab.is_visible("No answer yet about Bus and Zoo.")
  })
}

test "the child can take something off their favorites without being asked" with test_tabs {
  play(() => {
    home = Household()
    mia = home.child()
    _ = mia.send(answering(home.activity("Park"), none, :again))
    tablet = mia.open_tab("/me")
    tablet.click(css("section.again a"))
    wait(1s)
    for step in ["No more", "Done"] { tablet.click(step) }
    expect tablet.count(css("section.again")) == 0
      and tablet.texts(css("section.no_more b")) == ["Park"]
    expect names(home.parent.send(Server.favorites.lists(home.id)).no_more) == ["Park"]
  })
}

test "an activity's history keeps each change of mind, but not repeated presses" with test_tabs {
  play(() => {
    home = Household()
    (park, mia) = (home.activity("Park"), home.child())
    for activity in [copy park, home.activity("Zoo")] {
      home.parent.send(home.recording(activity, 1, :so_so))
    }

    for _ in 0..3 { _ = mia.send(answering(park, 1, :no_more)) }
    _ = mia.send(answering(park, none, :again))

    tab = home.parent.open_tab("/family/{home.id}")
    tab.click("Park")
    expect tab.texts(css(".latest")) == ["Mia's latest answer: Again"]
    expect tab.texts(css(".entry .reply")) == ["No more"]
    tab.click("Every answer that Mia has given (2)")
    expect tab.texts(css(".answers small, .answers .opinion"))
      == ["Without being asked", "Again", "About Feb 28", "No more"]
  })
}

test "a bar's parts are as wide as the counts that they stand for" with test_tabs {
  set_time_limit(120s)
  play(() => {
    home = Household()
    (park, mia) = (home.activity("Park"), home.child())
    for ago, opinion in [Opinion.again, :no_more, :again] {
      home.parent.send(home.recording(park, ago, :so_so))
      _ = mia.send(answering(park, ago, opinion))
    }

    tab = home.parent.open_tab("/family/{home.id}")
    (again, no_more) =
      (tab.bounding_box(css(".part.again")), tab.bounding_box(css(".part.no_more")))
    expect no_more.width > 10.0 and (again.width - 2.0 * no_more.width).abs() < 1.0
  })
}

type DaysAgo = Int where 0 <= it <= 2
type Step = record(DaysAgo, Verdict) | answer(DaysAgo?, Opinion) | skip(DaysAgo) | remove

test "whatever anyone does, an activity is a favorite just when the last button pressed was Again" (
  steps: [Step; 12],
) {
  set_time_limit(120s)
  play(() => {
    home = Household()
    (park, mia) = (home.activity("Park"), home.child())
    var last_pressed: Opinion? = none
    for step in steps {
      match step {
        :record(ago, verdict) => _ = home.parent.post_call(home.recording(park, ago, verdict))
        :skip(ago) => mia.send(Server.questions.skip(park.id, days_ago(ago)))
        :answer(ago, opinion) => {
          _ = mia.send(answering(park, ago.map(it => Int(it)), opinion))
          last_pressed = opinion
        }
        :remove => {
          for entry in home.diary() {
            _ = home.parent.post_call(Server.diary.remove(home.id, calls.Seen.of(entry)))
          }
        }
      }

      shown = home.parent.send(Server.favorites.lists(home.id))
      expect (shown.favorites.size == 1) == (last_pressed == :again)
      expect (shown.no_more.size == 1) == (last_pressed == :no_more)
      expect mia.send(Server.child.home()).lists == shown
    }
  })
}
