import calls { Edit }
import tasks
import test_tabs { css }
import server/scenarios { TestClient, wait }
import ./household { Household, add_reason, answering, history }
import ./main { play }
import ./why
import ./screens { press, saying_why, status }

with scenarios

fn adding(home: Household, words: ReasonWords) -> calls.ExportCall<Text> {
  Server.own_reasons.add(home.id, NewReason { words })
}

// The words in the three places after the standard nine.
fn own_places(mia: TestClient) -> List<Text> {
  mia.send(Server.reasons.offered())[9..].map(it => it?.words else "")
}

test "three can be on offer, and adding, putting away or bringing back moves no other" {
  play(() => {
    home = Household()
    (ann, mia) = (copy home.parent, home.child())
    [cold, dogs, dryers] = [
      add_reason(home, "Too cold"),
      add_reason(home, "Dogs"),
      add_reason(home, "Hand dryers"),
    ]
    expect ann.send(adding(home, "Too long")) fails e and e.message.starts_with("Three of your own")
    ann.send(Server.own_reasons.put_away(home.id, cold))
    expect own_places(mia) == ["", "Dogs", "Hand dryers"]

    long = add_reason(home, "Too long")
    expect ann.send(Server.own_reasons.bring_back(home.id, cold)) fails e
      and e.message.starts_with("Three of your own")
    expect own_places(mia) == ["Too long", "Dogs", "Hand dryers"]

    // One takes another place only if its own has gone.
    for id in [dogs, copy dryers] { ann.send(Server.own_reasons.put_away(home.id, id)) }
    for _ in 0..2 { ann.send(Server.own_reasons.bring_back(home.id, dryers)) }
    expect own_places(mia) == ["Too long", "", "Hand dryers"]
    ann.send(Server.own_reasons.bring_back(home.id, cold))
    ann.send(Server.own_reasons.put_away(home.id, long))
    expect own_places(mia) == ["", "Too cold", "Hand dryers"]
  })
}

test "a reason's words differ from every other's, even one that's put away" {
  play(() => {
    home = Household()
    home.parent.send(Server.own_reasons.put_away(home.id, add_reason(home, "Too cold")))
    twins: List<ReasonWords> = [" too LOUD ", "Some\u{200b}thing  else", "TOO\tcold"]
    for words in twins {
      expect home.parent.send(adding(home, words)) fails e
        and e.message == "There's already a reason with those words."
    }

    _ = add_reason(Household("Bob", "Leo"), "Too cold")
  })
}

test "a reason has 1 to 20 characters" {
  expect ["", " ", "é", "é".repeat(20), "e".repeat(21)].map(it => ReasonWords.of(it) is not none)
    == [false, false, true, true, false]
}

test "only a parent keeps the family's own reasons, and the standard ones can't be touched" {
  play(() => {
    home = Household()
    (dogs, mia) = (add_reason(home, "Dogs"), home.child())
    for other in [home.adult("Di", :sitter), home.adult("Gran", :relative), copy mia] {
      expect other.send(adding(home, "Cats")) fails e and e.kind is :forbidden
      expect other.send(Server.own_reasons.put_away(home.id, dogs)) fails e and e.kind is :forbidden
      expect other.send(Server.own_reasons.bring_back(home.id, dogs)) fails e
        and e.kind is :forbidden
      expect other.send(
        Server.own_reasons.change_symbol(home.id, dogs, Edit.of(:star, :dog))
      ) fails e and e.kind is :forbidden
    }

    expect home.parent.send(Server.own_reasons.put_away(home.id, "it_hurt")) fails e
      and e.kind is :not_found
    expect own_places(mia) == ["Dogs", "", ""]
  })
}

test "the child can't give another family's reason" {
  play(() => {
    home = Household()
    (pool, mia) = (home.activity("Swimming"), home.child())
    theirs = add_reason(Household("Bob", "Leo"), "Dogs")
    answer = mia.send(answering(pool, none, :no_more))
    expect mia.send(Server.reasons.give(answer, pool.id, :own(theirs))) fails e
      and e.kind is :not_found
    expect history(home, pool) == ["No more"]
  })
}

test "two parents who add at once can't share the last place, or the same words" {
  (first, second) = each(("Cats", "Wind"), ("Cats", "cats"))
  play(() => {
    home = Household()
    _ = add_reason(home, "Dogs")
    if second == "Wind" { _ = add_reason(home, "Too cold") }
    racers = [
      (copy home.parent, adding(home, first)),
      (home.adult("Bo", :parent), adding(home, second)),
    ]
    replies = simulate(only: [], () => tasks.map_index(2, i => racers[i].0.post_call(racers[i].1)))
    expect replies.map(it => it.status()).sorted() == [200, 400]
  })
}

test "a reason that's put away stays on the child's open screen, and shows where it was given"
    with test_tabs {
  play(() => {
    home = Household()
    (cold, _) = (add_reason(home, "Too cold"), add_reason(home, "Dogs"))
    tablet = saying_why(home, home.activity("Swimming"), "No more")
    home.parent.send(Server.own_reasons.put_away(home.id, cold))
    wait(15s)
    tablet.click("Too cold")
    expect status(tablet) == "You said: Too cold"
    expect home.diary()[0].reason?.words == "Too cold"
    expect home.parent.send(Server.why.counts(home.id)).map(it => it.reason.words) == ["Too cold"]

    for step in ["Back", "Not sure", "Say why"] { press(tablet, step) }
    expect tablet.texts(css(".words"))[9..] == ["Dogs"]
    expect tablet.texts(css(".reasons > :nth-child(11) .words")) == ["Dogs"]
  })
}

test "a parent adds a reason, changes its picture, puts it away and brings it back" with test_tabs {
  play(() => {
    home = Household()
    tab = home.parent.open_tab("/family/{home.id}/why")
    tab.click("Add a reason")
    tab.type("Words", " too LOUD ")
    tab.click("Add")
    expect tab.texts(css(".field-error")) == ["There's already a reason with those words."]
    tab.type("Words", "Dogs")
    for step in ["Dog picture", "Add"] { tab.click(step) }
    shown = css(".own li :is(.reason-picture, b, small)")
    expect tab.texts(shown) == ["🐕", "Dogs", "On offer"]

    for step in ["Change the picture for Dogs", "Park picture", "Save"] { press(tab, step) }

    press(tab, "Put away Dogs")
    expect tab.texts(shown) == ["🌳", "Dogs", "Put away"]
    press(tab, "Bring back Dogs")

    sitter = home.adult("Di", :sitter).open_tab("/family/{home.id}/why")
    expect sitter.texts(shown) == ["🌳", "Dogs", "On offer"]
      and sitter.count(css(".own button")) == 0
  })
}
