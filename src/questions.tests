import calls { Edit, Seen }
import tasks
import test_tabs { BrowserTab, css, open_blank_tab }
import time
import server/scenarios { anonymous, wait }
import ../share/impressions { Impression }
import ../site/src/voice { Voice }
import ./activities { Details }
import ./diary
import ./favorites
import ./household { Household, answering, days_ago }
import ./main { play }
import ./screens {
  SilentVoice, first_question, open_picture, picture, press, set_up_by_link, status,
}

with scenarios

test "nobody but the child can answer or skip: no adult, other child or replaced device" {
  play(() => {
    (home, other) = (Household(), Household("Bob", "Leo"))
    park = home.activity("Park")
    home.parent.send(home.recording(park, 0, :went_well))
    impostors = [
      copy home.parent, home.adult("Bea", :relative), home.adult("Sam", :sitter), home.child(),
      other.child("Leo"), copy other.parent, anonymous(),
    ]

    mia = home.child()
    for impostor in impostors {
      expect impostor.send(answering(park, 0, :again)) fails e
        and e.kind is :forbidden | :not_found | :signed_out
      _ = impostor.post_call(Server.questions.skip(park.id, days_ago(0)))
    }

    expect home.diary()[0].reply == :waiting
    _ = mia.send(answering(park, 0, :no_more))
    expect home.diary()[0].reply == :answered(:no_more)
  })
}

test "a skipped question can still be answered, and a skip doesn't undo an answer" {
  play(() => {
    home = Household()
    (park, mia) = (home.activity("Park"), home.child())
    home.parent.send(home.recording(park, 0, :went_well))
    skipping = Server.questions.skip(park.id, days_ago(0))
    mia.send(skipping)
    left = mia.send(Server.questions.unanswered())
    expect home.diary()[0].reply == :skipped and left.waiting.is_empty() and left.skipped.size == 1
    _ = mia.send(answering(park, 0, :no_more))
    mia.send(skipping)
    expect home.diary()[0].reply == :answered(:no_more)
  })
}

test "questions come oldest first, and lapse with no opinion after a week" {
  play(() => {
    home = Household()
    (park, mia) = (home.activity("Park"), home.child())
    for ago in [0, 6] { home.parent.send(home.recording(park, ago, :went_well)) }
    expect mia.send(Server.questions.unanswered()).waiting.filter_map(it => it.day)
      == [days_ago(6), days_ago(0)]
    wait(48h)
    expect mia.send(Server.questions.unanswered()).waiting.size == 1
    expect home.diary().map(entry => entry.reply) == [:waiting, :unanswered]
  })
}

test "after no more, an adult can't get another try by recording an earlier day" {
  play(() => {
    home = Household()
    (park, mia) = (home.activity("Park"), home.child())
    home.parent.send(home.recording(park, 0, :went_well))
    _ = mia.send(answering(park, 0, :no_more))
    home.parent.send(home.recording(park, 3, :went_well))
    expect mia.send(Server.questions.unanswered()).waiting.is_empty()
  })
}

test "a no more that nobody asked for can't be followed by an earlier day either" {
  play(() => {
    home = Household()
    (train, mia) = (home.activity("Train"), home.child())
    _ = mia.send(answering(train, none, :no_more))
    for ago in 1..=6 { home.parent.send(home.recording(train, ago, :went_well)) }
    expect mia.send(Server.questions.unanswered()) == Unanswered {}
    expect home.diary().all(entry => entry.reply == :unanswered)

    // If they're taken on it again, they get their say.
    wait(24h)
    home.parent.send(home.recording(train, 0, :went_well))
    expect mia.send(Server.questions.unanswered()).waiting
      == [Question { activity: train, day: days_ago(0) }]
  })
}

test "a page that sends no date is still heard, and closes each day that has ended anywhere" {
  play(() => {
    home = Household()
    (train, mia) = (home.activity("Train"), home.child())
    wait(2h)  // It's now tomorrow in the far east.
    _ = mia.send(Server.questions.answer(Question { activity: train, day: none }, :no_more))
    home.parent.send(home.recording(train, 0, :went_well))
    expect home.diary()[0].reply == :unanswered
  })
}

test "an adult can't get another try by removing an occasion as the child refuses it" {
  ago = each(0, 1)
  play(() => {
    home = Household()
    (train, mia) = (home.activity("Train"), home.child())
    home.parent.send(home.recording(train, ago, :went_well))
    home.parent.send(Server.diary.remove(home.id, Seen.of(home.diary()[0])))
    _ = mia.send(answering(train, ago, :no_more))
    home.parent.send(home.recording(train, ago, :went_well))
    expect mia.send(Server.questions.unanswered()) == Unanswered {}
  })
}

test "a no more about a day that hasn't come can't stop the questions" {
  play(() => {
    home = Household()
    (train, mia) = (home.activity("Train"), home.child())
    _ = mia.send(answering(train, -90_000, :no_more))
    home.parent.send(home.recording(train, 0, :went_well))
    expect home.diary()[0].reply == :waiting
  })
}

test "an earlier day is still asked about after another unasked answer, or a no more to something else" {
  play(() => {
    home = Household()
    (train, mia) = (home.activity("Train"), home.child())
    _ = mia.send(answering(train, none, each(:again, :not_sure)))
    _ = mia.send(answering(home.activity("Bus"), none, :no_more))
    home.parent.send(home.recording(train, 4, :went_well))
    expect mia.send(Server.questions.unanswered()).waiting.size == 1
  })
}

test "once the child has answered, an old screen can't remove the occasion or change an impression" {
  play(() => {
    home = Household()
    park = home.activity("Park")
    home.parent.send(home.recording(park, 0, :went_well))
    seen = Seen.of(home.diary()[0])
    _ = home.child().send(answering(park, 0, :no_more))

    expect home.parent.send(Server.diary.remove(home.id, seen)) fails e
      and e.message.starts_with("Mia has answered")
    hindsight = Edit.of(Impression { verdict: :went_well }, Impression { verdict: :went_badly })
    expect home.parent.send(
      Server.diary.change_impression(home.id, park.id, days_ago(0), hindsight)
    ) fails e and e.message.starts_with("Mia has answered")
  })
}

test "an answer isn't lost if an adult removes its occasion at the same moment" {
  play(() => {
    home = Household()
    (park, mia) = (home.activity("Park"), home.child())
    home.parent.send(home.recording(park, 0, :went_well))
    (removal, refusal) =
      (Server.diary.remove(home.id, Seen.of(home.diary()[0])), answering(park, 0, :no_more))
    _ = simulate(only: [], () => tasks.map_index(2, i => {
      if i == 0 { home.parent.post_call(removal) } else { mia.post_call(refusal) }
    }))

    expect home.parent.send(Server.favorites.lists(home.id)).no_more.size == 1
  })
}

test "an answer is saved once, and stays the latest, even if the server crashes or its disk fails" {
  set_time_limit(120s)
  play(() => {
    home = Household()
    (park, mia) = (home.activity("Park"), home.child())
    _ = mia.send(answering(park, none, :again))
    same_call = mia.with_header("idempotency-key", "second-thoughts")
    _ = simulate(() => same_call.post_call(answering(park, none, :no_more)))
    _ = same_call.send(answering(park, none, :no_more))
    given = home.parent.send(Server.favorites.history(home.id, park.id)).answers
    expect given.map(it => it.opinion) == [:no_more, :again]
  })
}

test "an answer isn't saved for an activity that was renamed while the child was looking" {
  play(() => {
    home = Household()
    park = home.activity("Park")
    renaming = Edit.of(Details { name: "Park" }, Details { name: "Dentist" })
    _ = home.parent.send(Server.activities.change(home.id, park.id, renaming))
    expect home.child().send(answering(park, none, :again)) fails e and e.kind is :invalid
  })
}

// ## Through the page

fn device_in(home: Household, zone: Str) -> BrowserTab {
  tablet = open_blank_tab()
  tablet.set_time_zone(zone)
  set_up_by_link(tablet, home.code(:child))
  tablet
}

test "the child answers one question, changes their mind, and skips the next" with test_tabs {
  play(() => {
    home = Household()
    tablet = first_question(home)
    expect tablet.texts(css("h1, .day, .answer"))
      == ["Yesterday", "Park", "Again", "Not sure", "No more"]
    tablet.click("Again")
    tablet.click("No more")
    expect tablet.is_visible("You said: No more")
    expect tablet.texts(css("[aria-pressed=true]")) == ["No more"]
    tablet.click("Next")
    wait(1s)
    expect tablet.texts(css("h1")) == ["Pizza"] and tablet.count(css("[aria-pressed=true]")) == 0
    tablet.click("Skip")
    expect tablet.count(css(".start")) == 0 and tablet.texts(css(".skipped b")) == ["Pizza"]

    ann = home.parent.open_tab("/family/{home.id}/diary")
    expect ann.texts(css(".reply")) == ["Skipped, which isn't an opinion", "No more"]
    expect not ann.is_visible("Remove Park, Yesterday")
    expect not ann.is_visible("Change your impression of Park, Yesterday")
  })
}

test "each button saves the opinion that's written on it" with test_tabs {
  (label, opinion) =
    each(("Again", Opinion.again), ("Not sure", Opinion.not_sure), ("No more", Opinion.no_more))
  play(() => {
    home = Household()
    first_question(home).click(label)
    expect home.diary().map(entry => entry.reply) == [:waiting, :answered(opinion)]
  })
}

test "the last button pressed is the answer, whatever the network does" with test_tabs {
  play(() => {
    home = Household()
    tablet = first_question(home)
    tablet.set_network(each(:late_request(5s), :lost_request(1), :lost_reply(1), :repeat(5s)))
    tablet.click("Again")
    tablet.set_network(:ok)
    tablet.click("No more")
    wait(45s)
    expect home.diary()[1].reply == :answered(:no_more) and tablet.is_visible("You said: No more")
  })
}

test "a press is saved once the network is back, whatever became of earlier ones" with test_tabs {
  set_time_limit(120s)
  (first, second) = each((Opinion.no_more, Opinion.again), (Opinion.again, Opinion.no_more))
  play(() => {
    home = Household()
    tablet = first_question(home)
    tablet.set_network(each(:offline, :lost_request(1_000), :lost_reply(1_000)))
    tablet.click(first.label)
    wait(1m)
    tablet.set_network(:ok)
    for opinion in each([second, first, second], [first, second, first]) {
      tablet.click(opinion.label)
      wait(1m)
      expect home.diary()[1].reply == :answered(opinion)
      expect status(tablet) == "You said: {opinion.label}"
    }
  })
}

test "the child isn't told that they were heard when they weren't" with test_tabs {
  play(() => {
    tablet = first_question(Household())
    tablet.set_network(:offline)
    tablet.click("No more")
    expect not tablet.is_visible("You said: No more")
    wait(1m)
    expect tablet.is_visible("That didn't save. Press “No more”.")
    expect tablet.count(css("[aria-pressed=true]")) == 0
  })
}

test "the child isn't told that they weren't heard when they were" with test_tabs {
  play(() => {
    home = Household()
    tablet = first_question(home)
    tablet.set_network(:offline)
    tablet.click("Again")
    wait(25s)
    tablet.click("No more")
    wait(10s)  // The page gives up on the first press, but not yet on the second.
    tablet.set_network(:ok)
    wait(1m)
    expect home.diary()[1].reply == :answered(:no_more) and tablet.is_visible("You said: No more")
  })
}

test "on a phone, an outage's notice covers no button, and doesn't say again" with test_tabs {
  set_time_limit(120s)
  (width, height) = each((390, 700), (700, 390))
  play(() => {
    tablet = first_question(Household())
    tablet.resize(width, height)
    tablet.set_network(:offline)
    tablet.click("No more")
    wait(1m)
    notice = tablet.bounding_box(css("div:not(:has(div))", showing: "No connection."))
    expect notice.y + notice.height <= tablet.bounding_box(css(".answers")).y
    home_button = tablet.bounding_box("Home")
    expect home_button.x + home_button.width <= notice.x
    expect not tablet.screen().contains("again")
  })
}

type Seconds = Int where 0 <= it <= 45

test "after any outage, the child is told what became of their last press, and of no other" (
  first: Opinion,
  last: Opinion,
  gap: Seconds,
  rest: Seconds,
) with test_tabs {
  set_time_limit(120s)
  play(() => {
    home = Household()
    tablet = first_question(home)
    tablet.set_network(:offline)
    tablet.click(first.label)
    wait(1s * gap)
    tablet.click(last.label)
    wait(1s * rest)
    tablet.set_network(:ok)
    wait(1m)

    said = status(tablet).lower_ascii()
    expect said.starts_with("you said") == (home.diary()[1].reply == :answered(last))
    expect Opinion.all.filter(it => said.contains(it.label.lower_ascii())) == [last]
  })
}

test "pressing an activity's picture answers the question that's waiting about it" with test_tabs {
  play(() => {
    home = Household()
    tablet = first_question(home)
    tablet.click("Home")
    open_picture(tablet, "Pizza")
    tablet.click("Not sure")
    expect home.diary().map(entry => entry.reply) == [:answered(:not_sure), :waiting]
  })
}

test "a picture opens its oldest question, so that the others aren't closed unasked"
    with test_tabs {
  play(() => {
    home = Household()
    park = home.activity("Park")
    for ago in 0..2 { home.parent.send(home.recording(park, ago, :went_well)) }
    tablet = home.child().open_tab("/me")
    tablet.click(picture("Park"))
    press(tablet, "No more")
    expect home.diary().map(entry => entry.reply) == [:waiting, :answered(:no_more)]
  })
}

test "a no more that nobody asked for closes the family's yesterday, but not their today"
    with test_tabs {
  set_time_limit(120s)
  (zone, offset) = each(("America/New_York", -5h), ("Europe/London", 0h), ("Asia/Tokyo", 9h))
  play(() => {
    home = Household()
    park = home.activity("Park")
    wait(each(2h, 17h))
    tablet = device_in(home, zone)
    tablet.click(picture("Park"))
    press(tablet, "No more")

    for day in [time.date(Clock.now() + offset), time.date(Clock.now() + offset - 24h)] {
      report = diary.Report { activity: park.id, day, impression: none }
      home.parent.send(Server.diary.record(home.id, report))
    }

    expect home.diary().map(entry => entry.reply) == [:waiting, :unanswered]
  })
}

test "tomorrow's question waits until it's that day on the child's device" with test_tabs {
  set_time_limit(120s)
  play(() => {
    home = Household()
    zoo = home.activity("Zoo")
    wait(102h)  // It's 15:00 UTC on Friday.
    for ago in [0, -1] { home.parent.send(home.recording(zoo, ago, :went_well)) }
    tablet = device_in(home, "Europe/London")
    expect tablet.is_visible("1 question")
    tablet.click(picture("Zoo"))
    expect tablet.texts(css(".day")) == ["Today"]
    press(tablet, "No more")
    tablet.click("Done")
    expect tablet.count(css(".start")) == 0
    expect home.diary().map(entry => entry.reply) == [:waiting, :answered(:no_more)]

    tablet.hide()
    wait(9h + 1m)
    tablet.show()
    expect tablet.is_visible("1 question")
    tablet.click(css(".start"))
    expect tablet.address().ends_with("/2027-03-06") and tablet.texts(css(".day")) == ["Today"]
  })
}

test "all round the clock, in any zone, every way in leads to the days that have come there, and no other"
    with test_tabs {
  set_time_limit(120s)
  (zone, offset) =
    each(("Etc/GMT+12", -12h), ("Europe/London", 0h), ("Asia/Kolkata", 330m), ("Etc/GMT-14", 14h))
  play(() => {
    home = Household()
    zoo = home.activity("Zoo")

    // These fall on each side of every one of those zones' midnights.
    wait(each(0h, 2h, 4h, 10h, 16h))
    is_skipped = each(false, true)

    // The adult is where it's latest, and records their last three days.
    days = [48h, 24h, 0h].map(ago => time.date(Clock.now() + 14h - ago))
    for day in days {
      report = diary.Report { activity: zoo.id, day, impression: none }
      home.parent.send(Server.diary.record(home.id, report))
      if is_skipped { home.child().send(Server.questions.skip(zoo.id, day)) }
    }

    tablet = device_in(home, zone)
    come = days.filter(day => day <= time.date(Clock.now() + offset))
    expect tablet.count(css(".skipped a")) == if is_skipped { come.size } else { 0 }
    expect tablet.is_visible(come.size.with_noun("question", "questions")) == not is_skipped
    for day in days {
      tablet.visit("/me/about/{zoo.id}/{day}")
      expect tablet.is_visible("Again") == come.has(day)
      if not come.has(day) { continue }
      press(tablet, "Again")
      expect tablet.is_visible("Next") == (day != come.last() and not is_skipped)
    }

    // No question is left, so the picture has no day.
    tablet.visit("/me")
    expect tablet.count(css(".start, .shelf small")) == 0
  })
}

type WayIn = start | park_picture | pizza_picture

test "whichever way the child goes in, they get their say on every occasion" (
  is_recorded: [Bool; 6],
  visits: [(WayIn, Bool); 6],
) with test_tabs {
  set_time_limit(120s)
  play(() => {
    home = Household()
    both = [home.activity("Park"), home.activity("Pizza")]
    for i in 0..6 {
      if is_recorded[i] {
        home.parent.send(home.recording(both[i % 2], i / 2, :went_well))
      }
    }

    // They go on until they're told that there are no questions.
    tablet = home.child().open_tab("/me")
    for (way, takes_next) in visits.map(it => it) + List.filled(6, (WayIn.start, false)) {
      if tablet.count(css(".start")) == 0 { break }
      tablet.click(match way {
        :start => css(".start")
        :park_picture => picture("Park")
        :pizza_picture => picture("Pizza")
      })

      press(tablet, "Again")
      if takes_next and tablet.is_visible("Next") {
        tablet.click("Next")
        press(tablet, "Again")
      }

      tablet.click("Home")
    }

    expect home.diary().all(entry => entry.reply == :answered(:again))
  })
}

test "the voice is silent until it's turned on, and then says the question and the answer"
    with test_tabs, Voice = SilentVoice {} {
  play(() => {
    tablet = first_question(Household())
    for step in ["Again", "Home", "Voice"] { tablet.click(step) }
    tablet.reload()
    tablet.click(css(".start"))
    wait(1s)
    tablet.click("No more")
  })

  expect Voice.say.calls.map(call => call.args.words) == ["Pizza", "No more"]
}
