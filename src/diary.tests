import tasks
import test_tabs { css, open_blank_tab }
import server/scenarios { becomes_true, kill, start, wait }
import ../share/roles { Role }
import ./account { sign_in_by_form }
import ./activities { Details }
import ./household { Household, answering, days_ago }
import ./main { play }
import ./questions { Question, Unanswered }

with scenarios

test "two adults who record the same outing at once share one occasion" {
  play(() => {
    home = Household()
    (park, adults) = (home.activity("Park"), [copy home.parent, home.adult("Sam", :sitter)])
    _ = tasks.map_index(2, i => adults[i].post_call(home.recording(park, 0, :went_well)))
    expect home.diary().map(entry => entry.adults.map(adult => adult.name)) == [["Ann", "Sam"]]
    expect adults[1].send(home.recording(park, 0, :so_so)) fails e
      and e.message.contains("already in the diary")
  })
}

test "an occasion can't be in the future, or over a week ago" {
  play(() => {
    home = Household()
    expect home.parent.send(
      home.recording(home.activity("Park"), each(-1, 8, -90_000), :so_so)
    ) fails e and e.message == "Choose today or one of the six days before."
  })
}

test "an occasion is saved once, even if it's sent again after the server is killed" {
  play(() => {
    home = Household()
    recording = home.recording(home.activity("Park"), 0, :went_well)
    same_call = home.parent.with_header("idempotency-key", "first-outing")
    same_call.send(recording)
    kill()
    start([])
    same_call.send(recording)
    expect home.diary().map(entry => entry.adults.size) == [1]
  })
}

test "a sitter can remove only the occasions that they recorded" {
  play(() => {
    home = Household()
    (park, sam) = (home.activity("Park"), home.adult("Sam", :sitter))
    sam.send(home.recording(park, 0, :went_well))
    home.parent.send(home.recording(park, 1, :went_well))
    entries = sam.send(Server.diary.newest(home.id, none, 9)).entries
    expect entries.map(entry => entry.may_remove) == [true, false]
    sam.send(Server.diary.remove(home.id, Seen.of(entries[0])))
    expect sam.send(Server.diary.remove(home.id, Seen.of(entries[1]))) fails e
      and e.kind is :forbidden
    expect home.diary().map(entry => entry.day) == [days_ago(1)]
  })
}

test "an activity that's in the diary can get a new picture, but can't be renamed or removed" {
  play(() => {
    home = Household()
    (park, was) = (home.activity("Park"), Details { name: "Park" })
    home.parent.send(home.recording(park, 0, :went_well))
    renaming = Server.activities.change(home.id, park.id, Edit.of(was, Details { name: "Zoo" }))
    expect home.parent.send(renaming) fails e and e.kind is :invalid
    expect home.parent.send(Server.activities.remove(home.id, Seen.of(park))) fails e
      and e.kind is :invalid
    redrawn = Details { name: "Park", symbol: :park }
    expect home.parent.send(Server.activities.change(home.id, park.id, Edit.of(was, redrawn)))
      == redrawn
  })
}

test "an occasion that's removed and recorded again has lost its impressions, but not its skip" {
  play(() => {
    home = Household()
    park = home.activity("Park")
    home.adult("Sam", :sitter).send(home.recording(park, 0, :went_well))
    home.child().send(Server.questions.skip(park.id, days_ago(0)))
    home.parent.send(Server.diary.remove(home.id, Seen.of(home.diary()[0])))
    home.parent.send(home.recording(park, 0, :so_so))
    expect home.diary()[0].reply == :skipped and home.diary()[0].adults.size == 1
  })
}

test "a skip shows nowhere while its occasion is gone, and is back when that is" {
  play(() => {
    home = Household()
    (pasta, di, mia) = (home.activity("Pasta"), home.adult("Di", :sitter), home.child())
    di.send(home.recording(pasta, 1, :went_well))
    mia.send(Server.questions.skip(pasta.id, days_ago(1)))
    seen = Seen.of(di.send(Server.diary.newest(home.id, none, 9)).entries[0])
    di.send(Server.diary.remove(home.id, seen))
    expect mia.send(Server.questions.unanswered()) == Unanswered {} and home.diary().is_empty()

    di.send(home.recording(pasta, 1, :went_well))
    expect mia.send(Server.questions.unanswered())
      == Unanswered { skipped: [Question { activity: pasta, day: days_ago(1) }] }
    expect home.diary()[0].reply == :skipped
    _ = mia.send(answering(pasta, 1, :not_sure))
    expect home.diary()[0].reply == :answered(:not_sure)
  })
}

test "a skip is kept if the occasion was removed while its question was on the screen" {
  play(() => {
    home = Household()
    (pasta, mia) = (home.activity("Pasta"), home.child())
    home.parent.send(home.recording(pasta, 1, :went_well))
    home.parent.send(Server.diary.remove(home.id, Seen.of(home.diary()[0])))
    mia.send(Server.questions.skip(pasta.id, days_ago(1)))
    home.parent.send(home.recording(pasta, 1, :went_well))
    expect home.diary()[0].reply == :skipped
  })
}

test "a skip is kept if its activity is removed too, and added afresh" {
  play(() => {
    home = Household()
    (pasta, mia) = (home.activity("Pasta"), home.child())
    home.parent.send(home.recording(pasta, 1, :went_well))
    mia.send(Server.questions.skip(pasta.id, days_ago(1)))
    home.parent.send(Server.diary.remove(home.id, Seen.of(home.diary()[0])))
    home.parent.send(Server.activities.remove(home.id, Seen.of(pasta)))
    afresh = home.activity("pasta")
    for ago in 0..2 { home.parent.send(home.recording(afresh, ago, :went_well)) }
    expect home.diary().map(entry => entry.reply) == [:waiting, :skipped]
  })
}

// ## Through the page

test "once another adult has added an impression, only a parent can remove the occasion"
    with test_tabs {
  role = each(Role.sitter, :relative)
  play(() => {
    home = Household()
    (swimming, di) = (home.activity("Swimming"), home.adult("Di", role))
    di.send(home.recording(swimming, 0, :went_well))
    earlier = copy di.send(Server.diary.newest(home.id, none, 9)).entries[0]
    tab = di.open_tab("/family/{home.id}/diary")
    expect tab.is_visible("Remove Swimming, Today")

    home.parent.send(home.recording(swimming, 0, :went_badly))
    expect becomes_true(15s, () => not tab.is_visible("Remove Swimming, Today"))
    for entry in [earlier, di.send(Server.diary.newest(home.id, none, 9)).entries[0]] {
      expect di.send(Server.diary.remove(home.id, Seen.of(entry))) fails e and e.kind is :forbidden
    }

    expect tab.texts(css(".thought")) == ["Ann: Went badly", "Di: Went well"]
    ann = home.parent.open_tab("/family/{home.id}/diary")
    for step in ["Remove Swimming, Today", "Remove it"] { ann.click(step) }
    expect home.diary().is_empty()
  })
}

test "a sitter records an outing, and a parent adds and then corrects her impression"
    with test_tabs {
  play(() => {
    home = Household()
    for name in ["Park", "Zoo"] { _ = home.activity(name) }
    sam = home.adult("Sam", :sitter).open_tab("/family/{home.id}/diary")
    sam.click("Record an occasion")
    sam.type("Activity", "Zoo")
    sam.type("When", "Yesterday")
    sam.click("Save")
    expect home.diary().is_empty()  // No verdict is chosen for them.
    for choice in ["Went well", "Laughing", "Covering ears"] { sam.click(choice) }
    sam.type("Note", "Very busy")
    sam.click("Save")

    ann = home.parent.open_tab("/family/{home.id}/diary")
    for step in ["Add your impression of Zoo, Yesterday", "So-so", "Save"] { ann.click(step) }
    expect ann.texts(css(".thought")) == ["Ann: So-so", "Sam: Went well"]
    for step in ["Change your impression of Zoo, Yesterday", "Went badly", "Save"] {
      ann.click(step)
    }

    expect ann.texts(css(".thought")) == ["Ann: Went badly", "Sam: Went well"]
    expect ann.texts(css(".detail")) == ["Laughing · Covering ears", "“Very busy”"]
  })
}

test "an adult who adds an impression after the answer is told so, and can't change it"
    with test_tabs {
  play(() => {
    home = Household()
    park = home.activity("Park")
    home.parent.send(home.recording(park, 0, :went_well))
    _ = home.child().send(answering(park, 0, :no_more))
    di = home.adult("Di", :sitter).open_tab("/family/{home.id}/diary")
    di.click("Add your impression of Park, Today")
    expect di.texts(css("dialog form h2 + p"))[0].starts_with("This already has an answer.")
    for step in ["Went badly", "Save"] { di.click(step) }
    expect di.texts(css(".adult :is(.thought, .badge)"))
      == ["Ann: Went well", "Too rosy", "Di: Went badly", "Agreed afterward"]
    expect di.count(css(".adults-side button")) == 0
  })
}

test "an adult who wasn't there records no impression, and can remove the occasion" with test_tabs {
  play(() => {
    home = Household()
    _ = home.activity("Zoo")
    tab = home.parent.open_tab("/family/{home.id}/diary")
    for step in ["Record an occasion", "I was there", "Save"] { tab.click(step) }
    expect tab.texts(css("h3")) == ["Zoo"] and tab.count(css(".thought")) == 0
    for step in ["Remove Zoo, Today", "Remove it"] { tab.click(step) }
    expect tab.count(css(".entry")) == 0
  })
}

test "the diary is newest first, and shows earlier occasions on request" with test_tabs {
  play(() => {
    home = Household()
    for name in ["Bath", "Park", "Zoo"] {
      activity = home.activity(name)
      for ago in 0..7 { home.parent.send(home.recording(activity, ago, :so_so)) }
    }

    tab = home.parent.open_tab("/family/{home.id}/diary")
    expect tab.count(css(".entry")) == 20
    tab.click("Show earlier ones")
    shown = tab.texts(css(".subject small"))
    expect shown.size == 21 and not tab.is_visible("Show earlier ones")
    expect shown[0] == "Today" and shown[3] == "Yesterday" and shown[20] == "Tuesday"
  })
}

test "today is the device's own, and moves on at its midnight" with test_tabs {
  play(() => {
    home = Household()
    _ = home.activity("Zoo")
    tab = open_blank_tab()
    tab.set_time_zone("Pacific/Honolulu")  // It's 11 on Sunday night there, and Monday in UTC.
    tab.visit("/family/{home.id}/diary")
    sign_in_by_form(tab, "Ann", "a-password")
    for step in ["Record an occasion", "So-so", "Save"] { tab.click(step) }
    expect home.diary()[0].day == days_ago(1) and tab.texts(css(".subject small")) == ["Today"]
    wait(62m)
    expect tab.texts(css(".subject small")) == ["Yesterday"]
  })
}
