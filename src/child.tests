import test_tabs { BrowserTab, css, open_tab }
import server/scenarios { TestClient, anonymous, becomes_true, wait }
import ./account { signed_in }
import ./families
import ./favorites
import ./household { Household }
import ./invitations
import ./main { play }
import ./people
import ./screens { open_picture, set_up_by_form, set_up_by_link, sign_out }

with scenarios

test "a parent sets up the child's tablet with a code, and can shut it out" with test_tabs {
  play(() => {
    home = Household()
    ann = home.parent.open_tab("/family/{home.id}/people")
    expect ann.is_visible("Not set up yet")
    ann.click("Set up a device")

    tablet = open_tab("/", browser: "tablet")
    set_up_by_form(tablet, ann.texts(css("code"))[0])
    tablet.visit("/")
    expect tablet.address() == "/me" and tablet.screen().contains("Mia")
    expect becomes_true(15s, () => ann.is_visible("Set up by Ann on Mar 1, 2027"))
    expect ann.texts(css(".adults b")) == ["Ann"]

    ann.click("Shut out the current device")
    ann.click("Shut it out")
    expect becomes_true(15s, () => not tablet.screen().contains("Mia"))
    tablet.click("Go to the start")
    tablet.click("Sign in as an adult")
    expect tablet.is_visible("Create an account")
  })
}

test "setting up a second device shuts out the first" {
  play(() => {
    home = Household()
    (first, second) = (home.child(), home.child())
    expect first.send(Server.child.home()) fails e and e.kind is :forbidden
    expect second.send(Server.child.home()).name == "Mia"
  })
}

test "an adult's account can't become a child's" with test_tabs {
  play(() => {
    (code, bob) = (Household().code(:child), Household("Bob", "Leo").parent)
    expect bob.open_tab("/join#{code}").is_visible("Sign out and continue")
    expect bob.send(Server.invitations.accept(code)) fails e and e.kind is :forbidden
  })
}

test "a child's account can't become an adult's, or another child's" {
  play(() => {
    (mia, other) = (Household().child(), Household("Bob", "Leo"))
    code = other.code(each(:parent, :child))
    expect mia.send(Server.invitations.accept(code)) fails e and e.kind is :forbidden
    expect mia.send(Server.families.start("Doll")) fails e and e.kind is :forbidden
  })
}

test "nobody gets a child's account without a code for one" {
  play(() => {
    codes: List<Text> = [Household().code(:sitter), "abcd-abcd-abcd"]
    for code in codes {
      expect anonymous().send(Server.child.create_account(code)) fails e and e.kind is :invalid
    }
  })
}

// ## Setting it up afresh

fn answer_about_park(label: Str) {
  tablet = open_tab("/me", browser: "tablet")
  open_picture(tablet, "Park")
  tablet.click(label)
  expect tablet.is_visible("You said: {label}")
  tablet.close()
}

// Counts the warnings on the family's first screen and in People. No tab stays open, since days
// would then pass slowly.
fn warnings(adult: TestClient, family: Str) -> List<Int> {
  ["", "/people"].map(screen => {
    tab = adult.open_tab("/family/{family}{screen}")
    expect tab.screen().contains("Mia's")
    count = tab.count(css("h3", text: "Set Mia's device up afresh"))
    tab.close()
    count
  })
}

fn set_up_tablet(home: Household) {
  tablet = open_tab("/", browser: "tablet")
  set_up_by_form(tablet, home.code(:child))
  tablet.close()
}

test "after 365 days the parents are told to set the device up afresh, and how" with test_tabs {
  set_time_limit(120s)
  play(() => {
    home = Household()
    (park, _, _) = (home.activity("Park"), home.adult("Bo", :parent), home.adult("Di", :sitter))
    set_up_tablet(home)
    answer_about_park("No more")
    wait(24h * 365 - 1h)
    (ann, bo, di) = (signed_in("Ann"), signed_in("Bo"), signed_in("Di"))
    expect [copy ann, copy bo, copy di].all(adult => warnings(adult, home.id) == [0, 0])

    wait(1h)
    expect warnings(ann, home.id) == [1, 1] and warnings(bo, home.id) == [1, 1]
    expect warnings(di, home.id) == [0, 0]
    answer_about_park("Not sure")

    // Each of these buttons is named in the warning.
    (tab, tablet) = (ann.open_tab("/family/{home.id}"), open_tab("/", browser: "tablet"))
    expect not tablet.screen().contains("afresh")
    for label in ["Set it up afresh", "For grown-ups", "Sign out", "I have a code"] {
      expect tab.screen().contains("“{label}”")
    }

    tab.click(css(".alert a"))
    tab.click("Set it up afresh")
    tablet.click("For grown-ups")
    sign_out(tablet)
    set_up_by_form(tablet, tab.texts(css("code"))[0])
    expect warnings(ann, home.id) == [0, 0] and warnings(bo, home.id) == [0, 0]
    expect tablet.texts(css(".not_sure b")) == ["Park"]
    expect ann.send(Server.favorites.history(home.id, park.id)).answers.map(it => it.opinion)
      == [:not_sure, :no_more]
  })
}

type Beforehand = signed_out | shut_out | left_running

// The 400 days run from when a browser got its cookie. The simulated one keeps it for longer, so
// this looks for a new account, which is what brings a new cookie.
test "however and whenever a device is set up again, its cookie and the warning both start over"
    with test_tabs {
  set_time_limit(120s)
  beforehand = each(Beforehand.shut_out, :signed_out, :left_running)
  play(() => {
    home = Household()
    _ = home.activity("Park")
    set_up_tablet(home)
    wait(each(1h, 24h * 390))

    (ann, tablet) = (signed_in("Ann"), open_tab("/device", browser: "tablet"))
    device = ann.send(Server.people.list(home.id)).device else panic("it was set up")
    if beforehand == :shut_out { ann.send(Server.people.remove(home.id, device.id)) }
    if beforehand == :signed_out { sign_out(tablet) }
    set_up_by_link(tablet, home.run_by(ann).code(:child), is_signed_in: beforehand != :signed_out)
    expect tablet.address() == "/me"
    expect ann.send(Server.people.list(home.id)).device?.id != device.id
    tablet.close()
    wait(24h * 364)
    expect warnings(signed_in("Ann"), home.id) == [0, 0]
    wait(24h)
    answer_about_park("Again")
    expect warnings(signed_in("Ann"), home.id) == [1, 1]
  })
}
