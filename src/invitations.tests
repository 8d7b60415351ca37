import tasks
import test_tabs { css, open_tab }
import server/scenarios { anonymous, becomes_true, wait }
import ./account { join_by_form, joined }
import ./household { Household }
import ./main { play }
import ./people

with scenarios

test "a sitter follows a parent's link, makes an account and is in" with test_tabs {
  play(() => {
    home = Household()
    ann = home.parent.open_tab("/family/{home.id}/people")
    ann.type("Who is it for?", "Sam")
    ann.type("Their role", "Sitter")
    ann.click("Make an invitation")

    sam = open_tab("/join#{ann.texts(css("code"))[0]}", browser: "phone")
    expect sam.is_visible("Ann has invited you as Mia's sitter")
    join_by_form(sam, "Sam")
    sam.click("Accept the invitation")
    expect sam.address() == "/family/{home.id}"
    expect becomes_true(15s, () => ann.texts(css(".adults b")) == ["Ann", "Sam"])
    expect ann.texts(css(".adults small")) == ["Parent", "Sitter"] and ann.count(css("code")) == 0
  })
}

test "a mistyped code is explained, but capitals, spaces or the whole link will do" with test_tabs {
  play(() => {
    code = Household().code(:relative)
    tab = joined("Bea").open_tab("/")
    tab.type("Invitation code", "abcd-abcd-abcd")
    tab.click("Continue")
    expect tab.screen().contains("That code doesn't work.")
    tab.type("Invitation code", code.upper_ascii().replace("-", " "))
    tab.click("Continue")
    expect tab.is_visible("Ann has invited you as Mia's relative")
    tab.visit("/join")
    tab.type("Invitation code", "https://app.example/join#{code}")
    tab.click("Continue")
    expect tab.is_visible("Ann has invited you as Mia's relative")
  })
}

test "of three people who race to use one code, just one gets in" {
  play(() => {
    code = Household().code(:relative)
    racers = ["Bea", "Cy", "Di"].map(name => joined(name))
    replies =
      tasks.map_index(racers.size, i => racers[i].post_call(Server.invitations.accept(code)))
    expect replies.count(reply => reply.status() == 200) == 1
  })
}

type Ending = expired | withdrawn | maker_left

test "a code stops working after a week, if it's withdrawn, or if its maker leaves" {
  play(() => {
    home = Household()
    (bob, bea, code) = (home.adult("Bob", :parent), joined("Bea"), home.code(:parent))
    listed = copy bob.send(Server.people.list(home.id)).invitations[0]
    expect listed.code is none
    match each(Ending.expired, :withdrawn, :maker_left) {
      :expired => wait(168h)
      :withdrawn => bob.send(Server.invitations.withdraw(home.id, listed.id))
      :maker_left => home.parent.send(Server.people.remove(home.id, home.id_of("Ann")))
    }

    expect bob.send(Server.people.list(home.id)).invitations.is_empty()
    expect anonymous().send(Server.invitations.preview(code)) fails e and e.kind is :not_found
    expect bea.send(Server.invitations.accept(code)) fails e and e.kind is :not_found
  })
}

test "a sitter can't invite, see the invitations, or use one to become a parent" {
  play(() => {
    home = Household()
    (sam, code) = (home.adult("Sam", :sitter), home.code(:parent))
    expect sam.send(Server.invitations.create(home.id, "Pal", :sitter)) fails e
      and e.message == "Only a parent can do that."
    expect sam.send(Server.people.list(home.id)).invitations.is_empty()
    expect sam.send(Server.invitations.accept(code)) fails e and e.message.contains("already in")
  })
}
