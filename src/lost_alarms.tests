// An It hurt or a Scary that's lost in an outage is saved along with a later reason.
import random
import test_tabs
import server/scenarios { TestClient, wait }
import ./activities { Card }
import ./favorites
import ./household { Household, history, warned_of }
import ./main { play }
import ./screens { press, saying_why, status }

with scenarios

test "an It hurt that's lost just before Too loud is saved, and warns each parent" with test_tabs {
  set_time_limit(120s)
  play(() => {
    home = Household()
    (pool, bo) = (home.activity("Swimming"), home.adult("Bo", :parent))
    tablet = saying_why(home, pool, "No more")
    tablet.set_network(:offline)
    tablet.click("It hurt")
    wait(20s)
    tablet.click("Too loud")
    wait(15s)
    tablet.set_network(:ok)
    wait(1m)
    expect status(tablet) == "You said: Too loud" and home.diary()[0].reason?.words == "Too loud"
    expect history(home, pool) == ["No more, Too loud, It hurt"]
    expect warned_of(home, home.parent) == ["It hurt"] and warned_of(home, bo) == ["It hurt"]
  })
}

test "after a long outage, the next press saves Scary and It hurt too, in order" with test_tabs {
  set_time_limit(120s)
  play(() => {
    home = Household()
    (pool, bo) = (home.activity("Swimming"), home.adult("Bo", :parent))
    tablet = saying_why(home, pool, "No more")
    tablet.set_network(:offline)
    for words in ["Scary", "It hurt", "Too loud"] {
      tablet.click(words)
      wait(20s)
    }

    wait(4m)
    expect status(tablet) == "That didn't save. Press “Too loud”."
    tablet.set_network(:ok)
    tablet.click("Too loud")
    expect status(tablet) == "You said: Too loud"
    expect history(home, pool) == ["No more, Too loud, It hurt, Scary"]
    for parent in [copy home.parent, bo] { expect warned_of(home, parent) == ["It hurt", "Scary"] }
  })
}

test "both are saved if the child goes back between them, or moves on before they arrive"
    with test_tabs {
  set_time_limit(120s)
  steps: List<Text> =
    each(["It hurt", "Back", "Say why", "Too loud"], ["It hurt", "Too loud", "Done"])

  play(() => {
    home = Household()
    pool = home.activity("Swimming")
    tablet = saying_why(home, pool, "No more")
    tablet.set_network(:offline)
    for step in steps { press(tablet, step) }
    wait(15s)
    tablet.set_network(:ok)
    wait(1m)
    expect history(home, pool) == ["No more, Too loud, It hurt"]
    expect warned_of(home, home.parent) == ["It hurt"]
    expect not tablet.screen().contains("didn't save")
  })
}

test "a new answer doesn't send a lost It hurt, but its reason does, to the answer before"
    with test_tabs {
  set_time_limit(120s)
  play(() => {
    home = Household()
    pool = home.activity("Swimming")
    tablet = saying_why(home, pool, "No more")
    tablet.set_network(:offline)
    tablet.click("It hurt")
    wait(1m)
    tablet.set_network(:ok)
    for step in ["Back", "Not sure"] { press(tablet, step) }
    expect history(home, pool) == ["Not sure", "No more"]
    expect warned_of(home, home.parent).is_empty()

    for step in ["Say why", "Too busy"] { press(tablet, step) }
    expect history(home, pool) == ["Not sure, Too busy", "No more, It hurt"]
    expect warned_of(home, home.parent) == ["It hurt"]
  })
}

// ## Any reasons, in any outage

fn is_alarm(words: Str) -> Bool { words is "It hurt" | "Scary" }

// The same one twice running counts once.
fn alarms_in(reasons: [Text]) -> List<Text> {
  var found = List<Text>()
  for words in reasons {
    if is_alarm(words) and found.last() != words { found.push(words) }
  }

  found
}

// Whether these were all pressed, in this order, and none is there more often than it was pressed.
fn is_part_of(saved: [Text], pressed: [Text]) -> Bool {
  var matched = 0
  for words in pressed {
    if saved.get(matched) == words { matched += 1 }
  }

  matched == saved.size
}

// `pressed` has the reasons that were pressed for each answer, all oldest first.
fn expect_all_heard(home: Household, activity: Card, pressed: [List<Text>]) {
  answers = home.parent.send(Server.favorites.history(home.id, activity.id)).answers.reversed()
  saved = answers.map(answer => answer.reasons.reversed().map(it => it.words))
  expect saved.size == pressed.size and saved.last()?.last() == pressed.last()?.last()
  for i, reasons in saved {
    expect is_part_of(reasons, pressed[i]) and alarms_in(reasons) == alarms_in(pressed[i])
  }

  expect warned_of(home, home.parent).sorted()
    == pressed
      .flat_map(reasons => { [Text("It hurt"), "Scary"].filter(it => reasons.has(it)) })
      .sorted()
}

type Seed = Int where 0 <= it <= 29

test "once the child is told that a reason saved, so has each It hurt and Scary before it" (
  seed: Seed,
) with test_tabs {
  set_time_limit(120s)
  play(() => {
    home = Household()
    pool = home.activity("Swimming")
    tablet = saying_why(home, pool, "No more")
    var rng = random.new(seed), pressed: List<List<Text>> = [[]]
    for _ in 0..30 {
      match rng.below(16) {
        0 | 1 => tablet.set_network(:offline)
        2 => tablet.set_network(:lost_reply([1, 1_000][rng.below(2)]), optional: true)
        3 => tablet.set_network(:lost_request([1, 1_000][rng.below(2)]), optional: true)
        4 => tablet.set_network(:late_request(5s), optional: true)
        5 | 6 => tablet.set_network(:ok)
        7 => for step in ["Back", "Say why"] { press(tablet, step) }
        8 => {
          // They change their mind, once whatever was on its way has arrived or been lost.
          wait(1m)
          tablet.set_network(:ok)
          wait(1m)
          for step in ["Back", ["No more", "Not sure"][pressed.size % 2], "Say why"] {
            press(tablet, step)
          }

          pressed.push([])
        }
        else => {
          words = ["It hurt", "Scary", "Too loud", "Fun"][rng.below(4)]
          press(tablet, words)
          pressed[pressed.size - 1].push(words)
        }
      }

      wait([0s, 0s, 20s, 1m][rng.below(4)])
      if status(tablet).starts_with("You said") { expect_all_heard(home, pool, pressed) }
    }

    tablet.set_network(:ok)
    wait(1m)
    press(tablet, "Calm")
    pressed[pressed.size - 1].push("Calm")
    expect status(tablet) == "You said: Calm"
    expect_all_heard(home, pool, pressed)
  })
}
