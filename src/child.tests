import test_tabs { css, open_tab }
import server/scenarios { anonymous, becomes_true }
import ./families
import ./household { Household }
import ./invitations
import ./main { play }

with scenarios

test "a parent sets up the child's tablet with a code, and can shut it out" with test_tabs {
  play(() => {
    home = Household()
    ann = home.parent.open_tab("/family/{home.id}/people")
    expect ann.is_visible("Not set up yet")
    ann.click("Set up a device")

    tablet = open_tab("/", browser: "tablet")
    tablet.click("I have a code")
    tablet.type("Invitation code", ann.texts(css("code"))[0])
    tablet.click("Continue")
    tablet.click("This is Mia's device")
    tablet.click("Finish, and hand it to Mia")
    tablet.visit("/")
    expect tablet.address() == "/me" and tablet.screen().contains("Mia")
    expect becomes_true(15s, () => ann.is_visible("Set up by Ann on Mar 1, 2027"))
    expect ann.texts(css(".adults b")) == ["Ann"]

    ann.click("Shut out the current device")
    ann.click("Shut it out")
    expect becomes_true(15s, () => not tablet.screen().contains("Mia"))
    tablet.click("Go to the start")
    tablet.click("Sign in as an adult")
    expect tablet.is_visible("Create an account")
  })
}

test "signing the child's device out takes more than a tap" with test_tabs {
  play(() => {
    tablet = Household().child().open_tab("/")
    tablet.click("For grown-ups")
    tablet.type("Type “sign out” to confirm", "aaaa")
    tablet.click("Sign out")
    expect tablet.is_visible("This is Mia's device")
    tablet.type("Type “sign out” to confirm", "Sign out")
    tablet.click("Sign out")
    expect tablet.is_visible("Create an account")
  })
}

test "setting up a second device shuts out the first" {
  play(() => {
    home = Household()
    (first, second) = (home.child(), home.child())
    expect first.send(Server.child.home()) fails e and e.kind is :forbidden
    expect second.send(Server.child.home()).name == "Mia"
  })
}

test "an adult's account can't become a child's" with test_tabs {
  play(() => {
    (code, bob) = (Household().code(:child), Household("Bob", "Leo").parent)
    expect bob.open_tab("/join#{code}").is_visible("Sign out and continue")
    expect bob.send(Server.invitations.accept(code)) fails e and e.kind is :forbidden
  })
}

test "a child's account can't become an adult's, or another child's" {
  play(() => {
    (mia, other) = (Household().child(), Household("Bob", "Leo"))
    code = other.code(each(:parent, :child))
    expect mia.send(Server.invitations.accept(code)) fails e and e.kind is :forbidden
    expect mia.send(Server.families.start("Doll")) fails e and e.kind is :forbidden
  })
}

test "nobody gets a child's account without a code for one" {
  play(() => {
    codes: List<Text> = [Household().code(:sitter), "abcd-abcd-abcd"]
    for code in codes {
      expect anonymous().send(Server.child.create_account(code)) fails e and e.kind is :invalid
    }
  })
}
