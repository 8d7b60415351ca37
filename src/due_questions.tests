// Which questions the child is asked, by the date on their device.
import test_tabs { BrowserTab, css, open_blank_tab }
import time
import server/scenarios { wait }
import ./diary
import ./household { Household }
import ./main { play }
import ./questions
import ./screens { picture, press, set_up_by_link }

with scenarios

fn device_in(home: Household, zone: Str) -> BrowserTab {
  tablet = open_blank_tab()
  tablet.set_time_zone(zone)
  set_up_by_link(tablet, home.code(:child))
  tablet
}

test "a no more that nobody asked for closes the family's yesterday, but not their today"
    with test_tabs {
  set_time_limit(120s)
  (zone, offset) = each(("America/New_York", -5h), ("Europe/London", 0h), ("Asia/Tokyo", 9h))
  play(() => {
    home = Household()
    park = home.activity("Park")
    wait(each(2h, 17h))
    tablet = device_in(home, zone)
    tablet.click(picture("Park"))
    press(tablet, "No more")

    for day in [time.date(Clock.now() + offset), time.date(Clock.now() + offset - 24h)] {
      report = diary.Report { activity: park.id, day, impression: none }
      home.parent.send(Server.diary.record(home.id, report))
    }

    expect home.diary().map(entry => entry.reply) == [:waiting, :unanswered]
  })
}

test "tomorrow's question waits until it's that day on the child's device" with test_tabs {
  set_time_limit(120s)
  play(() => {
    home = Household()
    zoo = home.activity("Zoo")
    wait(102h)  // It's 15:00 UTC on Friday.
    for ago in [0, -1] { home.parent.send(home.recording(zoo, ago, :went_well)) }
    tablet = device_in(home, "Europe/London")
    expect tablet.is_visible("1 question")
    tablet.click(picture("Zoo"))
    expect tablet.texts(css(".day")) == ["Today"]
    press(tablet, "No more")
    tablet.click("Done")
    expect tablet.count(css(".start")) == 0
    expect home.diary().map(entry => entry.reply) == [:waiting, :answered(:no_more)]

    tablet.hide()
    wait(9h + 1m)
    tablet.show()
    expect tablet.is_visible("1 question")
    tablet.click(css(".start"))
    expect tablet.address().ends_with("/2027-03-06") and tablet.texts(css(".day")) == ["Today"]
  })
}

test "all round the clock, in any zone, every way in leads to the days that have come there, and no other"
    with test_tabs {
  set_time_limit(120s)
  (zone, offset) =
    each(("Etc/GMT+12", -12h), ("Europe/London", 0h), ("Asia/Kolkata", 330m), ("Etc/GMT-14", 14h))
  play(() => {
    home = Household()
    zoo = home.activity("Zoo")

    // These fall on each side of every one of those zones' midnights.
    wait(each(0h, 2h, 4h, 10h, 16h))
    is_skipped = each(false, true)

    // The adult is where it's latest, and records their last three days.
    days = [48h, 24h, 0h].map(ago => time.date(Clock.now() + 14h - ago))
    for day in days {
      report = diary.Report { activity: zoo.id, day, impression: none }
      home.parent.send(Server.diary.record(home.id, report))
      if is_skipped { home.child().send(Server.questions.skip(zoo.id, day)) }
    }

    tablet = device_in(home, zone)
    come = days.filter(day => day <= time.date(Clock.now() + offset))
    expect tablet.count(css(".skipped a")) == if is_skipped { come.size } else { 0 }
    expect tablet.is_visible(come.size.with_noun("question", "questions")) == not is_skipped
    for day in days {
      tablet.visit("/me/about/{zoo.id}/{day}")
      expect tablet.is_visible("Again") == come.has(day)
      if not come.has(day) { continue }
      press(tablet, "Again")
      expect tablet.is_visible("Next") == (day != come.last() and not is_skipped)
    }

    // No question is left, so the picture has no day.
    tablet.visit("/me")
    expect tablet.count(css(".start, .shelf small")) == 0
  })
}
