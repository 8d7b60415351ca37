import test_tabs { css }
import server/scenarios
import ./household { Household, answering, days_ago }
import ./main { play }
import ./questions

with scenarios

test "the adults are shown the playground that they all believed was a hit" with test_tabs {
  play(() => {
    home = Household()
    (park, soup) = (home.activity("Playground"), home.activity("Soup"))
    (sam, mia) = (home.adult("Sam", :sitter), home.child())
    for ago in 0..5 { home.parent.send(home.recording(park, ago, :went_well)) }
    sam.send(home.recording(park, 4, :went_well))
    sam.send(home.recording(soup, 0, :went_badly))
    _ = mia.send(answering(park, 4, :no_more))
    _ = mia.send(answering(park, 3, :again))
    _ = mia.send(answering(park, 2, :not_sure))
    mia.send(Server.questions.skip(park.id, days_ago(1)))
    _ = mia.send(answering(soup, 0, :again))

    tab = sam.open_tab("/family/{home.id}")
    expect tab.texts(css(".callout b")) == ["Playground"]
    tab.click(css("a.callout"))
    expect tab.texts(css(".repeated h3")) == ["Playground"]
      and tab.texts(css(".occasional h3")) == ["Soup"]
    expect tab.texts(css(".finding")) == [
      "Mia liked this less than we thought, 2 of the last 3 times we could compare.",
      "Mia liked this more than we thought, the one time we could compare.",
    ]
    expect tab.texts(css(".repeated .misread b")) == ["Feb 25", "Feb 27"]
    expect tab.texts(css(".repeated .thought")) == ["Went well × 2", "Went well", "Went well"]
    expect tab.texts(css(".repeated .opinion")) == ["No more", "Again", "Not sure"]
  })
}

test "the activity that's misread most often comes first" with test_tabs {
  play(() => {
    home = Household()
    mia = home.child()
    for i, name in ["Bath", "Zoo"] {
      activity = home.activity(name)
      for ago in 0..(i + 2) {
        home.parent.send(home.recording(activity, ago, :went_well))
        _ = mia.send(answering(activity, ago, :no_more))
      }
    }

    expect home.parent.open_tab("/family/{home.id}/misreadings").texts(css("h3")) == ["Zoo", "Bath"]
  })
}

test "skips, and answers that nobody asked for, are compared with nothing" with test_tabs {
  play(() => {
    home = Household()
    (park, mia) = (home.activity("Park"), home.child())
    for ago, verdict in Verdict.all {
      home.parent.send(home.recording(park, ago, verdict))
      mia.send(Server.questions.skip(park.id, days_ago(ago)))
    }

    _ = mia.send(answering(park, none, :no_more))
    expect home.parent.open_tab("/family/{home.id}/misreadings")
      .screen()
      .contains("No activity stands out.")
  })
}

test "agreeing afterward doesn't hide a misreading, but reading the child rightly ends it" {
  play(() => {
    home = Household()
    (park, sam, mia) = (home.activity("Park"), home.adult("Sam", :sitter), home.child())
    for ago in [6, 5] {
      home.parent.send(home.recording(park, ago, :went_well))
      _ = mia.send(answering(park, ago, :no_more))
      sam.send(home.recording(park, ago, :went_badly))
    }

    expect sam.send(Server.misreadings.by_activity(home.id))[0].pattern.keeps_happening
    for ago in reverse 0..5 {
      expect sam.send(Server.misreadings.by_activity(home.id)).size == 1
      home.parent.send(home.recording(park, ago, :went_badly))
      _ = mia.send(answering(park, ago, :no_more))
    }

    expect sam.send(Server.misreadings.by_activity(home.id)).is_empty()
  })
}

test "each adult's readings are counted, and each sign once for an occasion" with test_tabs {
  play(() => {
    home = Household()
    (park, sam, mia) = (home.activity("Park"), home.adult("Sam", :sitter), home.child())
    for ago in 0..5 {
      home.parent.send(home.recording(park, ago, :went_well, [:laughing]))
    }

    sam.send(home.recording(park, 4, :so_so, [:quiet, :laughing]))
    _ = mia.send(answering(park, 4, :again))
    for ago in [3, 2, 1] { _ = mia.send(answering(park, ago, :no_more)) }
    mia.send(Server.questions.skip(park.id, days_ago(0)))
    for ago in [2, 1] { sam.send(home.recording(park, ago, :went_badly)) }

    tab = sam.open_tab("/family/{home.id}/misreadings")
    expect tab.texts(css(".by-adult tbody tr > *"))
      == ["Ann", "1", "3", "0", "0", "Sam", "0", "0", "1", "2"]
    expect tab.texts(css(".by-sign tbody tr > *"))
      == ["Laughing", "", "1", "0", "3", "Quiet and still", "", "1", "0", "0"]
    tab.click("Diary")
    expect tab.texts(css(".entry .badge")) == [
      "Too rosy", "Agreed afterward", "Too rosy", "Agreed afterward", "Too rosy", "Matched",
      "Too gloomy",
    ]
  })
}
