// Where Back, Forward and reloading take the child.
import calls { Seen }
import random
import test_tabs { BrowserTab, css }
import server/scenarios { TestClient, wait }
import ./household { Household, answering, days_ago }
import ./main { play }
import ./diary
import ./activities
import ./screens {
  in_chromium, is_at_first_screen, is_ready, leave_browser_error_page, picture, press, status,
}
import ./questions

with scenarios

test "Back doesn't ask about a day that a No more has closed" with test_tabs {
  set_time_limit(120s)
  play(() => {
    home = Household()
    zoo = home.activity("Zoo")
    home.parent.send(home.recording(zoo, 1, :went_well))
    tablet = home.child().open_tab("/me")
    for step in [css(".start"), "Skip", css(".skipped a"), "Home"] { press(tablet, step) }
    home.parent.send(home.recording(zoo, 0, :went_well))
    wait(5s)
    for step in [css(".start"), "No more", "Done"] { press(tablet, step) }
    for _ in 0..2 { tablet.back() }
    expect is_at_first_screen(tablet) and tablet.texts(css(".no_more b")) == ["Zoo"]

    for step in [picture("Zoo"), "Again", "Done"] { press(tablet, step) }
    expect tablet.texts(css(".again b")) == ["Zoo"]
  })
}

test "Back doesn't ask what has been answered, but does ask what's still waiting" with test_tabs {
  set_time_limit(120s)
  play(() => {
    home = Household()
    for name in ["Zoo", "Park"] {
      home.parent.send(home.recording(home.activity(name), 0, :went_well))
    }

    tablet = home.child().open_tab("/me")
    for step in [picture("Zoo"), "No more", "Say why", "It hurt", "Home"] { press(tablet, step) }
    tablet.back()
    expect is_at_first_screen(tablet)

    for step in [picture("Park"), "Home"] { press(tablet, step) }
    tablet.back()
    expect tablet.texts(css(".day, h1")) == ["Today", "Park"]
    home.parent.send(Server.diary.remove(home.id, Seen.of(home.diary()[0])))
    expect home.diary().map(it => it.activity.name) == ["Zoo"]
    wait(5s)
    for label in ["Again", "Not sure"] {
      press(tablet, label)
      expect status(tablet) == "You said: {label}"
    }
  })
}

test "Back to a question whose activity has gone gives the first screen" with test_tabs {
  set_time_limit(120s)
  play(() => {
    home = Household()
    zoo = home.activity("Zoo")
    home.parent.send(home.recording(zoo, 0, :went_well))
    tablet = home.child().open_tab("/me")
    for step in [css(".start"), "Home"] { press(tablet, step) }
    home.parent.send(Server.diary.remove(home.id, Seen.of(home.diary()[0])))
    home.parent.send(Server.activities.remove(home.id, Seen.of(zoo)))
    wait(each(1s, 10m))
    tablet.back()
    expect is_at_first_screen(tablet)
  })
}

test "a reload still asks a skipped question, but not one that has been answered" with test_tabs {
  set_time_limit(120s)
  play(() => {
    home = Household()
    mia = home.child()
    (park, zoo, pasta) = (home.activity("Park"), home.activity("Zoo"), home.activity("Pasta"))
    for ago, activity in [pasta, copy zoo, park] {
      home.parent.send(home.recording(activity, ago, :went_well))
    }

    mia.send(Server.questions.skip(zoo.id, days_ago(1)))
    tablet = mia.open_tab("/me")
    tablet.click(css(".skipped a"))
    tablet.reload()
    expect tablet.texts(css(".day, h1")) == ["Yesterday", "Zoo"]
    for step in ["Again", "Next"] { press(tablet, step) }
    expect tablet.texts(css(".day, h1")) == ["Saturday", "Park"]

    press(tablet, "Not sure")
    tablet.reload()
    expect is_at_first_screen(tablet)
    expect tablet.texts(css(".start :is(small, b)")) == ["1 question", "Pasta"]
  })
}

// The simulated browser always loads a page afresh.
test "a page that Chromium has kept asks its question only if that's still open" with test_tabs {
  set_time_limit(120s)
  play(() => {
    home = Household()
    home.parent.send(home.recording(home.activity("Zoo"), 0, :went_well))
    tablet = in_chromium(home.child().open_tab("/me"))
    tablet.click(css(".start"))
    tablet.visit("/me")
    is_answered = each(false, true)
    if is_answered {
      for step in [css(".start"), "No more", "Done"] { press(tablet, step) }
      tablet.back()
    }

    tablet.back()
    wait(1s)
    expect if is_answered { is_at_first_screen(tablet) } else { asked(tablet) == "Today" }
  })
}

// ## Any way to a question

// The day that the screen is asking about.
fn asked(tablet: BrowserTab) -> Text? { tablet.texts(css(".day")).first() }

const day_names = ["Today", "Yesterday", "Saturday"]

fn open_days(mia: TestClient) -> List<Text> {
  left = mia.send(Server.questions.unanswered())
  (left.waiting + left.skipped).map(it => {
    Text(day_names[[0, 1, 2].find_where(ago => it.day == days_ago(ago)) else panic("it's recent")])
  })
}

// A link adds a step to the browser's history, and a button doesn't.
const links = [".start", ".skipped a:first-child", ".home"]
const buttons = [".skip", ".next", ".answer.no_more"]

type Seed = Int where 0 <= it <= 29

test "however the child comes to a question, it's asked only if it's open, and then it stays" (
  seed: Seed,
) with test_tabs {
  set_time_limit(120s)
  play(() => {
    home = Household()
    (zoo, mia) = (home.activity("Zoo"), home.child())
    for ago in 0..3 { home.parent.send(home.recording(zoo, ago, :went_well)) }
    tablet = mia.open_tab("/me")
    var rng = random.new(seed), behind = 0, ahead = 0
    for _ in 0..30 {
      (before, ago, deed) = (asked(tablet), rng.below(3), rng.below(12))
      match deed {
        // These happen elsewhere, as in another of the tablet's tabs.
        0 => _ = home.parent.post_call(home.recording(zoo, ago, :went_well))
        1 => if home.diary().get(ago) is some(entry) {
          _ = home.parent.post_call(Server.diary.remove(home.id, Seen.of(entry)))
        }
        2 => _ = mia.send(answering(zoo, 2 - ago / 2, :no_more))
        3 => tablet.reload()
        4 => {
          if before != day_names[ago] { (behind, ahead) = (behind + 1, 0) }
          tablet.visit("/me/about/{zoo.id}/{days_ago(ago)}")
          expect (asked(tablet) == day_names[ago]) == open_days(mia).has(day_names[ago])
        }
        5..=7 => {
          way = if deed == 7 { 1 } else { -1 }
          if behind + way < 0 or ahead - way < 0 { continue }
          (behind, ahead) = (behind + way, ahead - way)
          if rng.below(3) == 0 { tablet.set_network(:offline) }
          if way == 1 { tablet.forward() } else { tablet.back() }
          leave_browser_error_page(tablet)
        }
        else => {
          ready = (links[..] + buttons[..]).filter(it => is_ready(tablet, css(it)))
          if ready.is_empty() { continue }
          control = ready[rng.below(ready.size)]
          if links.has(control) { (behind, ahead) = (behind + 1, 0) }
          tablet.click(css(control))
        }
      }

      // It's looked at straight away, once its buttons would be ready, and once it has settled.
      for time in [0s, 1s, 10s] {
        if time == 10s { tablet.set_network(:ok) }
        wait(time)
        if deed <= 2 {
          expect asked(tablet) == before
        } else if asked(tablet) is some(day) and (day != before or deed <= 4) {
          expect open_days(mia).has(day)
        }
      }

      expect asked(tablet) is not none or is_at_first_screen(tablet)
    }
  })
}
