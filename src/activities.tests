import test_tabs { css }
import server/scenarios
import ./household { Household }
import ./main { play }

with scenarios

test "a parent adds, edits and removes activities" with test_tabs {
  play(() => {
    home = Household()
    tab = home.parent.open_tab("/family/{home.id}/activities")
    tab.click("Add Playground")
    tab.click("Add Pizza")
    tab.click("Add an activity")
    tab.type("Name", "noodle soup")
    tab.type("Kind", "Meal")
    tab.click("Soup picture")
    tab.click("Add")
    expect tab.texts(css(".kind-outing b")) == ["Playground"]
    expect tab.texts(css(".kind-meal b")) == ["noodle soup", "Pizza"]
    expect tab.texts(css(".kind-meal .picture")) == ["🍲", "🍕"]

    tab.click("Options for noodle soup")
    tab.click("Edit")
    tab.type("Name", "Ramen")
    tab.click("Save")
    tab.click("Options for Pizza")
    tab.click("Remove")
    tab.click("Remove it")
    expect tab.texts(css(".kind-meal b")) == ["Ramen"]
  })
}

test "the list is in the order of the names, in which only capitals are ignored" {
  play(() => {
    home = Household()
    for name in ["Éclairs", "Fries", " Zoo", "bath"] { _ = home.activity(name) }
    expect home.parent.send(Server.activities.list(home.id)).map(it => Text(it.name))
      == [" Zoo", "bath", "Fries", "Éclairs"]
  })
}

test "two activities can't share a name" with test_tabs {
  play(() => {
    home = Household()
    _ = home.activity("Playground")
    tab = home.parent.open_tab("/family/{home.id}/activities")
    tab.click("Add an activity")
    tab.type("Name", " playground ")
    tab.click("Add")
    expect tab.screen().contains("There's already an activity with that name.")
  })
}

test "an extra space doesn't make a new name" {
  play(() => {
    home = Household()
    _ = home.activity("Soft play")
    expect home.parent.send(Server.activities.add(home.id, Details { name: "Soft  play" })) fails e
      and e.message == "There's already an activity with that name."
  })
}

// Ways to type a gap between words, and things that aren't drawn at all.
const gaps: List<Text> = [" ", "  ", "\u{a0}", "\t", "\n", " \u{200b} "]
const unseen: List<Text> = ["", "\u{200b}", "\u{ad}", "\u{200e}", "\u{fe0f}", "\u{feff}"]

// "Soft play", typed in some way that only its capitals could give away.
fn twin_name(choices: [u8; 9]) -> Text {
  var name = ""
  for i, letter in ["s", "o", "f", "t", " ", "p", "l", "a", "y"] {
    choice = Int(choices[i])
    shown: Text = if choice % 7 == 1 { letter.upper_ascii() } else { letter }
    name.add(if letter == " " { gaps[choice % gaps.size] } else { shown })
    name.add(unseen[choice / 7 % unseen.size])
  }

  name
}

test "a name is refused just if it reads as another's, whether it's added or edited" (
  choices: [u8; 9],
) {
  set_time_limit(120s)
  play(() => {
    home = Household()
    (_, zoo) = (home.activity("Soft play"), home.activity("Zoo"))
    twin = Details { name: twin_name(choices) }
    renaming = Server.activities.change(home.id, zoo.id, Edit.of(Details { name: "Zoo" }, twin))
    expect home.parent.send(Server.activities.add(home.id, twin)) fails e and e.kind is :invalid
    expect home.parent.send(renaming) fails e and e.kind is :invalid
    for other in ["Softplay", "Soft plays", "Sóft play", "Soft play 2"] { _ = home.activity(other) }
  })
}

test "twins that an earlier release let in can still get new pictures" {
  var db = State {}
  db.people.put(("f", "ann"), state.Member { role: :parent, joined_at: Moment.epoch() })
  for id, name in ["Soft play", "Soft  play"] {
    db.activities.put(("f", "{id}"), Activity { name, kind: :outing, symbol: :star })
  }

  redrawn = Edit.of(Details { name: "Soft play" }, Details { name: "Soft play", symbol: :ball })
  expect change(backend.fake_user("ann"), edit db, "f", "0", redrawn).symbol == :ball
}

test "only a parent can change the list" with test_tabs {
  play(() => {
    home = Household()
    (park, bea) = (home.activity("Park"), home.adult("Bea", each(:relative, :sitter)))
    tab = bea.open_tab("/family/{home.id}/activities")
    expect tab.is_visible("Park")
    expect not tab.is_visible("Add an activity") and not tab.is_visible("Options for Park")

    zoo = Details { name: "Zoo" }
    renaming = Server.activities.change(home.id, park.id, Edit.of(Details { name: "Park" }, zoo))
    expect bea.send(renaming) fails e and e.kind is :forbidden
    expect bea.send(Server.activities.add(home.id, zoo)) fails e and e.kind is :forbidden
    expect bea.send(Server.activities.remove(home.id, Seen.of(park))) fails e
      and e.kind is :forbidden
  })
}
