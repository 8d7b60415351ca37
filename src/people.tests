import tasks
import test_tabs { css }
import time
import server/backend { fake_user }
import server/scenarios { anonymous, as_user, becomes_true, wait }
import ./child
import ./favorites
import ./household { Household, answering }
import ./invitations
import ./main { play }
import ./state { Family, Member }

with scenarios

test "someone who is removed loses the screen that they had open" with test_tabs {
  play(() => {
    home = Household()
    sam = home.adult("Sam", each(:sitter, :parent)).open_tab("/family/{home.id}/people")
    ann = home.parent.open_tab("/family/{home.id}/people")
    ann.click("Remove Sam")
    ann.click("Remove them")
    expect becomes_true(15s, () => sam.is_visible("You aren't in this family."))
    expect not sam.screen().contains("Mia")
  })
}

test "a relative can leave, but can't remove anyone else" with test_tabs {
  play(() => {
    home = Household()
    bea = home.adult("Bea", :relative)
    expect bea.send(Server.people.remove(home.id, home.id_of("Ann"))) fails e
      and e.kind is :forbidden
    tab = bea.open_tab("/family/{home.id}/people")
    expect not tab.is_visible("Remove Ann") and not tab.is_visible("Make an invitation")
    tab.click("Leave this family")
    tab.click("Leave")
    expect tab.is_visible("Let's get started")
  })
}

test "if both parents leave at once, one of them has to stay" {
  play(() => {
    home = Household()
    _ = home.activity("Park")
    parents = [copy home.parent, home.adult("Bob", :parent)]
    ids = [home.id_of("Ann"), home.id_of("Bob")]
    replies = tasks.map_index(2, i => parents[i].post_call(Server.people.remove(home.id, ids[i])))
    expect replies.count(reply => reply.contains("You're the only parent.")) == 1
  })
}

test "an invited parent can't remove the one who started the record" {
  play(() => {
    home = Household()
    removal = Server.people.remove(home.id, home.id_of("Ann"))
    expect home.adult("Bob", :parent).send(removal) fails e and e.kind is :forbidden
  })
}

test "a record that's deleted leaves no skip behind, and no reason of its own" {
  var db = State {}
  db.families.put("f", Family { child_name: "Mia" })
  db.people.put(("f", "ann"), Member { role: :parent, joined_at: Moment.epoch() })
  db.skips.put(("f", "1", time.date(Moment.epoch())), Moment.epoch())
  db.skips_by_name.put(("f", "pasta", time.date(Moment.epoch())), Moment.epoch())
  db.own_reasons.put(("f", "1"), state.OwnReason { words: "Dogs", symbol: :dog, place: 0 })
  remove(fake_user("ann"), edit db, "f", "ann")
  expect db.families.size() == 0 and db.skips.size() == 0 and db.skips_by_name.size() == 0
  expect db.own_reasons.size() == 0
}

// ## The child's device

test "when a parent goes, the device that they set up is shut out, after a warning" with test_tabs {
  is_removed = each(true, false)
  play(() => {
    home = Household()
    (playground, bo) = (home.activity("Playground"), home.adult("Bo", :parent))
    device = home.run_by(bo).child()
    _ = device.send(answering(playground, none, :no_more))

    tab = (if is_removed { home.parent } else { bo }).open_tab("/family/{home.id}/people")
    tab.click(if is_removed { "Remove Bo" } else { "Leave this family" })
    warning = tab.texts(css("dialog")).join("")
    tab.click(if is_removed { "Remove them" } else { "Leave" })
    expect device.send(answering(playground, none, :again)) fails e and e.kind is :forbidden
    expect warning.contains("Mia's device will be shut out")
    expect home.parent.open_tab("/family/{home.id}/people").is_visible("Not set up yet")

    lists = home.child().send(Server.child.home()).lists
    expect lists.no_more.map(it => it.activity) == [playground] and lists.favorites.is_empty()
    expect home.parent.send(Server.favorites.history(home.id, playground.id)).answers.size == 1
  })
}

test "the device outlasts another parent, and a leaving that's refused" with test_tabs {
  play(() => {
    home = Household()
    (mia, _) = (home.child(), home.adult("Bo", :parent))
    ann = home.parent.open_tab("/family/{home.id}/people")
    ann.click("Remove Bo")
    expect not ann.texts(css("dialog")).join("").contains("device")
    ann.click("Remove them")
    expect ann.texts(css(".adults b")) == ["Ann"]

    // There are no activities yet, so the device is all that keeps this record from being empty.
    for step in ["Leave this family", "Leave"] { ann.click(step) }
    expect ann.screen().contains("You're the only parent.")
    _ = mia.send(answering(home.activity("Park"), none, :again))
  })
}

test "a device that's set up while the confirmation is open isn't shut out unwarned"
    with test_tabs {
  play(() => {
    home = Household()
    bo = home.adult("Bo", :parent)
    ann = home.parent.open_tab("/family/{home.id}/people")
    ann.click("Remove Bo")
    mia = home.run_by(bo).child()
    wait(1s)
    ann.click("Remove them")
    expect ann.screen().contains("Mia's device has just been set up")
    expect ann.texts(css(".adults b")) == ["Ann", "Bo"]
      and mia.send(Server.child.home()).name == "Mia"
    ann.click("Remove Bo")
    expect ann.screen().contains("Mia's device will be shut out, because Bo set it up.")
    ann.click("Remove them")
    expect ann.texts(css(".adults b")) == ["Ann"] and ann.is_visible("Not set up yet")
  })
}

test "a parent can't keep a device by finishing its set-up as they're removed" {
  play(() => {
    home = Household()
    code = home.run_by(home.adult("Bo", :parent)).code(:child)
    device = as_user("Mia").with_login(anonymous().post_call(Server.child.create_account(code)))
    removal = Server.people.remove(home.id, home.id_of("Bo"))
    _ = simulate(only: [], () => tasks.map_index(2, i => {
      if i == 0 {
        device.post_call(Server.invitations.accept(code))
      } else {
        home.parent.post_call(removal)
      }
    }))

    expect device.send(Server.child.home()) fails e and e.kind is :forbidden
  })
}

test "a device that has already outlasted its parent stays, even if they come back to sit" {
  var db = State {}
  db.families.put("f", Family { child_name: "Mia" })
  joined_at = Moment.epoch()
  db.people.put(("f", "ann"), Member { role: :parent, joined_at })
  db.people.put(("f", "mia"), Member { role: :child, joined_at, invited_by: "bo" })
  db.people.put(("f", "bo"), Member { role: :sitter, joined_at })
  remove(fake_user("bo"), edit db, "f", "bo")
  expect child.home(fake_user("mia"), db).name == "Mia"
}
