// What the child is told about saving, which is only ever about their last press.
import calls { Edit }
import random
import test_tabs { BrowserTab, css, role }
import server/scenarios { wait }
import ../share/opinions { Opinion }
import ./activities { Details }
import ./household { Household, history }
import ./main { play }
import ./screens {
  first_question, is_at_first_screen, is_ready, leave_browser_error_page, notice, open_picture,
  picture, press, saying_why, says_again, status,
}

with scenarios

// All that the screen says about saving, in the notices and the footer.
fn messages(tablet: BrowserTab) -> List<Text> {
  (tablet.texts(css(notice)) + [status(tablet)]).filter(it => it is not ("" | "No connection."))
}

// ## Answers and skips

test "the last button pressed is the answer, whatever the network does" with test_tabs {
  play(() => {
    home = Household()
    tablet = first_question(home)
    tablet.set_network(each(:late_request(5s), :lost_request(1), :lost_reply(1), :repeat(5s)))
    tablet.click("Again")
    tablet.set_network(:ok)
    tablet.click("No more")
    wait(45s)
    expect home.diary()[1].reply == :answered(:no_more) and tablet.is_visible("You said: No more")
  })
}

test "a press is saved once the network is back, whatever became of earlier ones" with test_tabs {
  set_time_limit(120s)
  (first, second) = each((Opinion.no_more, Opinion.again), (Opinion.again, Opinion.no_more))
  play(() => {
    home = Household()
    tablet = first_question(home)
    tablet.set_network(each(:offline, :lost_request(1_000), :lost_reply(1_000)))
    tablet.click(first.label)
    wait(1m)
    tablet.set_network(:ok)
    for opinion in each([second, first, second], [first, second, first]) {
      tablet.click(opinion.label)
      wait(1m)
      expect home.diary()[1].reply == :answered(opinion)
      expect status(tablet) == "You said: {opinion.label}"
    }
  })
}

test "the child isn't told that they were heard when they weren't" with test_tabs {
  play(() => {
    tablet = first_question(Household())
    tablet.set_network(:offline)
    tablet.click("No more")
    expect not tablet.is_visible("You said: No more")
    wait(1m)
    expect tablet.is_visible("That didn't save. Press “No more”.")
    expect tablet.count(css("[aria-pressed=true]")) == 0
  })
}

test "the child isn't told that they weren't heard when they were" with test_tabs {
  play(() => {
    home = Household()
    tablet = first_question(home)
    tablet.set_network(:offline)
    tablet.click("Again")
    wait(25s)
    tablet.click("No more")
    wait(10s)  // The page gives up on the first press, but not yet on the second.
    tablet.set_network(:ok)
    wait(1m)
    expect home.diary()[1].reply == :answered(:no_more) and tablet.is_visible("You said: No more")
  })
}

test "a skip that failed is saved by the next press, however the network failed" with test_tabs {
  set_time_limit(120s)
  play(() => {
    home = Household()
    tablet = first_question(home)
    tablet.set_network(each(:offline, :lost_request(1_000), :lost_reply(1_000)))
    tablet.click("Skip")
    wait(1m)
    expect status(tablet) == "That didn't save. Press “Skip”."
    tablet.set_network(:ok)
    tablet.click("Skip")
    expect home.diary()[1].reply == :skipped and tablet.texts(css("h1")) == ["Pizza"]
  })
}

test "of two presses that fail, the child is told of just the last, be it an answer or a skip"
    with test_tabs {
  set_time_limit(120s)
  (first, gap, last) = each(
    ("Again", 5s, "No more"),
    ("Skip", 5s, "No more"),
    ("Skip", 40s, "Not sure"),
    ("Again", 40s, "Skip"),
  )

  play(() => {
    tablet = first_question(Household())
    tablet.set_network(:offline)
    tablet.click(first)
    wait(gap)
    tablet.click(last)
    wait(1m)
    expect status(tablet) == "That didn't save. Press “{last}”." and not says_again(tablet)
    tablet.set_network(:ok)
    wait(1m)
    expect tablet.count(css(notice)) == 0
  })
}

test "a message that's dismissed stays gone, and the next lost press is told afresh"
    with test_tabs {
  set_time_limit(120s)
  play(() => {
    home = Household()
    park = home.activity("Park")
    tablet = home.child().open_tab("/me")
    for _ in 0..2 {
      open_picture(tablet, "Park")
      tablet.set_network(:offline)
      for step in ["Again", "Home"] { tablet.click(step) }
      wait(1m)
      tablet.set_network(:ok)
      wait(1m)
      expect is_at_first_screen(tablet) and messages(tablet) == ["An earlier press didn't save."]
      tablet.click("Dismiss")
      wait(1m)
      expect messages(tablet).is_empty()
    }

    expect history(home, park).is_empty()
  })
}

test "an answer whose reply is lost isn't told as saved until the connection is back"
    with test_tabs {
  set_time_limit(120s)
  play(() => {
    home = Household()
    park = home.activity("Park")
    home.parent.send(home.recording(park, 0, :went_well))
    tablet = home.child().open_tab("/me")
    open_picture(tablet, "Park")
    tablet.set_network(:lost_reply(1))
    tablet.click("No more")
    tablet.set_network(:offline)
    for (time, message) in [(10s, "Still saving."), (30s, "A press may not have saved.")] {
      wait(time)
      expect messages(tablet).last() == message and status(tablet) == ""
      expect not tablet.is_visible("Say why") and not tablet.is_visible("Done")
    }

    wait(20s)
    tablet.set_network(:ok)
    wait(1m)
    expect messages(tablet) == ["That saved.", "You said: No more"]
    expect tablet.is_visible("Say why") and tablet.is_visible("Done")
    expect history(home, park) == ["No more"]
  })
}

// ## Reasons

test "the last reason pressed is the one that counts, and the child is told of just that"
    with test_tabs {
  set_time_limit(120s)
  play(() => {
    home = Household()
    pool = home.activity("Swimming")
    tablet = saying_why(home, pool, "No more")
    tablet.set_network(each(:offline, :lost_request(1_000), :lost_reply(1_000)))
    tablet.click("Scary")
    wait(each(5s, 1m))
    tablet.click("Fun")
    wait(1m)
    expect status(tablet) == "That didn't save. Press “Fun”." and not says_again(tablet)

    tablet.set_network(:ok)
    for words in ["Fun", "Scary", "Fun"] {
      tablet.click(words)
      wait(1m)
      expect status(tablet) == "You said: {words}" and home.diary()[0].reason?.words == words
    }

    expect tablet.count(css(notice)) == 0
  })
}

test "a reason that was left behind is reported" with test_tabs {
  play(() => {
    home = Household()
    tablet = saying_why(home, home.activity("Swimming"), "No more")
    tablet.set_network(:offline)
    for step in ["It hurt", "Back"] { tablet.click(step) }
    wait(1m)
    expect tablet.texts(css(notice)).has("An earlier press didn't save.") and not says_again(tablet)
  })
}

test "Say why waits for the last answer that was pressed, so that no reason goes to another"
    with test_tabs {
  play(() => {
    tablet = first_question(Household())
    tablet.click("Again")
    tablet.set_network(:offline)
    tablet.click("No more")
    expect tablet.is_disabled("Say why")
    wait(1m)
    expect not tablet.is_visible("Say why")
    tablet.set_network(:ok)
    for step in ["No more", "Say why"] { tablet.click(step) }
    expect tablet.texts(css(".opinion")) == ["No more"]
  })
}

// ## Messages about an older press

test "yesterday's That saved isn't left beside a No more that didn't" with test_tabs {
  set_time_limit(120s)
  play(() => {
    home = Household()
    park = home.activity("Park")
    home.parent.send(home.recording(park, 0, :went_well))
    tablet = home.child().open_tab("/me")
    open_picture(tablet, "Park")
    tablet.set_network(:lost_reply(1))
    tablet.click("Again")
    tablet.set_network(:offline)
    tablet.click("Home")
    wait(1m)
    tablet.set_network(:ok)
    wait(24h)
    expect messages(tablet) == ["That saved."]

    open_picture(tablet, "Park")
    tablet.set_network(:offline)
    tablet.click("No more")
    wait(1m)
    tablet.set_network(:ok)
    wait(1m)
    expect messages(tablet) == ["That didn't save. Press “No more”."]
    tablet.click("Home")
    expect messages(tablet) == ["An earlier press didn't save."]
    expect history(home, park) == ["Again"]
  })
}

test "an answer that saves has no other message beside it" with test_tabs {
  set_time_limit(120s)
  play(() => {
    home = Household()
    _ = home.activity("Park")
    tablet = home.child().open_tab("/me")
    open_picture(tablet, "Park")
    tablet.set_network(:offline)
    for step in ["Again", "Home"] { tablet.click(step) }
    wait(1m)
    expect messages(tablet) == ["An earlier press didn't save."]

    tablet.set_network(:ok)
    if each(false, true) {
      tablet.set_storage_full(true)
      press(tablet, "Voice")
      expect messages(tablet) == ["An earlier press didn't save."]
    }

    open_picture(tablet, "Park")
    tablet.click("No more")
    for time in [0s, 2m] {
      wait(time)
      expect messages(tablet) == ["You said: No more"]
    }
  })
}

test "Skip ends a message about an older press, even where there's no question to skip"
    with test_tabs {
  set_time_limit(120s)
  play(() => {
    home = Household()
    _ = home.activity("Park")
    tablet = home.child().open_tab("/me")
    open_picture(tablet, "Park")
    tablet.set_network(:offline)
    tablet.click("Again")
    wait(1m)
    tablet.set_network(:ok)
    tablet.click("Skip")
    expect tablet.address() == "/me" and messages(tablet).is_empty()
  })
}

test "a refused answer is told with its reason, until the next press" with test_tabs {
  set_time_limit(120s)
  play(() => {
    home = Household()
    park = home.activity("Park")
    tablet = home.child().open_tab("/me")
    open_picture(tablet, "Park")
    tablet.set_network(:late_request(1s))
    tablet.click("Again")
    renaming = Edit.of(Details { name: "Park" }, Details { name: "Dentist" })
    _ = home.parent.send(Server.activities.change(home.id, park.id, renaming))
    wait(5s)
    expect messages(tablet)
      == ["This has a new name. Have another look.", "That didn't save. Press “Again”."]
    tablet.click("No more")
    expect messages(tablet) == ["You said: No more"]
  })
}

// ## Any presses, in any outage

type Seconds = Int where 0 <= it <= 45

test "after any outage, the child is told what became of their last press, and of no other" (
  first: Opinion,
  last: Opinion,
  gap: Seconds,
  rest: Seconds,
) with test_tabs {
  set_time_limit(120s)
  play(() => {
    home = Household()
    tablet = first_question(home)
    tablet.set_network(:offline)
    tablet.click(first.label)
    wait(1s * gap)
    tablet.click(last.label)
    wait(1s * rest)
    tablet.set_network(:ok)
    wait(1m)

    said = status(tablet).lower_ascii()
    expect said.starts_with("you said") == (home.diary()[1].reply == :answered(last))
    expect Opinion.all.filter(it => said.contains(it.label.lower_ascii())) == [last]
  })
}

// `is_sure` says whether it was sure to be saved at once, since nothing was wrong with the network.
data Pressed { label: Text, activity: Text, is_sure: Bool }

// Whether the record has it, as the last of its kind.
fn is_saved(home: Household, last: Pressed) -> Bool {
  entry = home.diary().first_where(it => it.activity.name == last.activity) else panic("it's there")
  if last.label == "Skip" { return entry.reply != :waiting }
  answers = history(home, entry.activity).map(it => it.split_text(", ").list().map(w => Text(w)))
  answers.first()?.first() == last.label or answers.any(it => it.get(1) == last.label)
}

fn is_true_of(message: Str, last: Pressed, home: Household) -> Bool {
  match message {
    "That saved." => not last.is_sure and is_saved(home, last)
    "Still saving." | "An earlier press didn't save." | "A press may not have saved." =>
      not last.is_sure
    _ if message == "You said: {last.label}" => is_saved(home, last)
    else => message == "That didn't save. Press “{last.label}”." and not last.is_sure
  }
}

const buttons = ["Again", "Not sure", "No more", "Skip", "Fun", "It hurt", "Too loud"]
const ways_on = [".why", ".why", ".back", ".home", ".next", ".start", ".dead-end .button"]

type Seed = Int where 0 <= it <= 39

test "whatever the child does, all that's said about saving is true of their last press" (
  seed: Seed,
) with test_tabs {
  set_time_limit(120s)
  play(() => {
    home = Household()
    tablet = first_question(home)
    var rng = random.new(seed), last: Pressed? = none, is_calm = true
    for _ in 0..40 {
      match rng.below(10) {
        0 | 1 => {
          is_calm = false
          match rng.below(3) {
            0 => tablet.set_network(:offline)
            1 => tablet.set_network(:lost_reply(1), optional: true)
            else => tablet.set_network(:lost_request(1_000), optional: true)
          }
        }
        2 => {
          tablet.set_network(:ok)
          wait(1m)
          is_calm = true
          if rng.below(4) == 0 { tablet.reload() }
        }
        3..=6 => {
          ready = buttons.filter(it => is_ready(tablet, role(:button, it)))
          if ready.is_empty() { continue }
          label = ready[rng.below(ready.size)]
          last = Pressed { label, activity: tablet.texts(css("h1"))[0], is_sure: is_calm }
          tablet.click(label)

          // The connection may drop just after a reply is lost.
          if not is_calm and rng.below(2) == 0 { tablet.set_network(:offline) }
        }
        else => {
          ready =
            (ways_on.map(it => css(it)) + [picture("Park")]).filter(it => is_ready(tablet, it))
          if not ready.is_empty() { tablet.click(ready[rng.below(ready.size)]) }
        }
      }

      leave_browser_error_page(tablet)
      for time in [1s, [0s, 5s, 45s][rng.below(3)]] {
        wait(time)
        said = messages(tablet)
        expect said.all(message => last is some(it) and is_true_of(message, it, home))
        expect not (said.any(it => it == "That saved." or it.starts_with("You said"))
          and said.any(it => it.contains("didn't") or it.contains("may not")))
      }
    }
  })
}
