import test_tabs { css }
import server/scenarios { anonymous, wait }
import ../share/reason_kinds { Standard }
import ./household { Household, answering, giving }
import ./main { play }

with scenarios

test "Why counts each occasion, and each day's unasked answers, by the last" with test_tabs {
  set_time_limit(120s)
  play(() => {
    home = Household()
    mia = home.child()
    [pool, pasta, park, train] =
      ["Swimming", "Pasta", "Playground", "Train"].map(name => home.activity(name)) else never

    // Monday
    for activity in [copy pool, copy pasta] {
      home.parent.send(home.recording(activity, 0, :so_so))
    }

    mia.send(giving(pool, mia.send(answering(pool, 0, :no_more)), :too_loud))
    mia.send(giving(pasta, mia.send(answering(pasta, 0, :again)), :tasty))

    wait(24h)
    home.parent.send(home.recording(pool, 0, :so_so))
    mia.send(giving(pool, mia.send(answering(pool, 0, :no_more)), :too_loud))
    _ = mia.send(answering(pool, 0, :not_sure))

    wait(24h)
    home.parent.send(home.recording(park, 0, :so_so))
    mia.send(giving(park, mia.send(answering(park, 0, :not_sure)), :too_loud))

    wait(27h)
    mia.send(giving(train, mia.send(answering(train, none, :no_more)), :too_busy))
    wait(2h)
    mia.send(giving(train, mia.send(answering(train, none, :no_more)), :too_loud))

    tab = home.adult("Di", :sitter).open_tab("/family/{home.id}")
    tab.click("Why")
    expect tab.texts(css(".counted :is(.words, small, tbody tr > *)")).join(" ")
      == "Too loud 3 times Playground 0 1 0 Swimming 0 0 1 Train 0 0 1 Tasty once Pasta 1 0 0"
    expect tab.texts(css(".counted thead th"))[..4] == ["Activity", "Again", "Not sure", "No more"]
  })
}

test "an answer with no reason isn't listed, even as Something else" with test_tabs {
  play(() => {
    home = Household()
    _ = home.child().send(answering(home.activity("Pasta"), none, :not_sure))
    tab = home.parent.open_tab("/family/{home.id}/why")
    expect tab.count(css(".counted")) == 0
    expect tab.is_visible("When Mia says why, the reasons will be counted here.")
  })
}

test "ties are in alphabetical order, whatever their capitals, spaces or accents" {
  play(() => {
    home = Household()
    mia = home.child()
    given = [
      (" Zoo", Standard.fun), ("Éclairs", :fun), ("bath", :fun), ("Fries", :fun),
      ("Pasta", :tasty), ("Soup", :tasted_bad), ("Park", :calm),
    ]

    for (name, reason) in given {
      activity = home.activity(name)
      mia.send(giving(activity, mia.send(answering(activity, none, :again)), reason))
    }

    found = home.parent.send(Server.why.counts(home.id))
    expect found.map(it => it.reason.words) == ["Fun", "Calm", "Tasted bad", "Tasty"]
    expect found[0].activities.map(it => Text(it.activity.name))
      == ["bath", "Éclairs", "Fries", " Zoo"]
  })
}

test "neither the child nor anyone outside the family can see Why" {
  play(() => {
    home = Household()
    asking = Server.why.counts(home.id)
    expect home.child().send(asking) fails e and e.kind is :forbidden
    expect Household("Bob", "Leo").parent.send(asking) fails e and e.kind is :not_found
    expect anonymous().send(asking) fails e and e.kind is :signed_out
  })
}

test "the six links and the menu fit in the bar, at any width" with test_tabs {
  set_time_limit(120s)
  play(() => {
    home = Household()
    tab = home.parent.open_tab("/family/{home.id}/why")
    for width in [320, 390, 640, 700, 767, 768, 769, 800, 960, 1024, 1152, 1400] {
      tab.resize(width, 700)
      boxes = tab.bounding_boxes(css(".shell > header :is(.wordmark, nav a, button.ghost)"))
      expect boxes.size == 8
      for box in boxes { expect box.y >= 0.0 and box.x + box.width <= F64(width) }
    }
  })
}
