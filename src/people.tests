import tasks
import test_tabs
import server/scenarios { becomes_true }
import ./household { Household }
import ./main { play }

with scenarios

test "someone who is removed loses the screen that they had open" with test_tabs {
  play(() => {
    home = Household()
    sam = home.adult("Sam", each(:sitter, :parent)).open_tab("/family/{home.id}/people")
    ann = home.parent.open_tab("/family/{home.id}/people")
    ann.click("Remove Sam")
    ann.click("Remove them")
    expect becomes_true(15s, () => sam.is_visible("You aren't in this family."))
    expect not sam.screen().contains("Mia")
  })
}

test "a relative can leave, but can't remove anyone else" with test_tabs {
  play(() => {
    home = Household()
    bea = home.adult("Bea", :relative)
    expect bea.send(Server.people.remove(home.id, home.id_of("Ann"))) fails e
      and e.kind is :forbidden
    tab = bea.open_tab("/family/{home.id}/people")
    expect not tab.is_visible("Remove Ann") and not tab.is_visible("Make an invitation")
    tab.click("Leave this family")
    tab.click("Leave")
    expect tab.is_visible("Let's get started")
  })
}

test "if both parents leave at once, one of them has to stay" {
  play(() => {
    home = Household()
    _ = home.activity("Park")
    parents = [copy home.parent, home.adult("Bob", :parent)]
    ids = [home.id_of("Ann"), home.id_of("Bob")]
    replies = tasks.map_index(2, i => parents[i].post_call(Server.people.remove(home.id, ids[i])))
    expect replies.count(reply => reply.contains("You're the only parent.")) == 1
  })
}

test "an invited parent can't remove the one who started the record" {
  play(() => {
    home = Household()
    removal = Server.people.remove(home.id, home.id_of("Ann"))
    expect home.adult("Bob", :parent).send(removal) fails e and e.kind is :forbidden
  })
}
