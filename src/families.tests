import test_tabs { css, open_tab }
import server/scenarios { becomes_true, start }
import ./account { join_by_form, joined }
import ./activities { Details }
import ./household { Household }
import ./main { play }
import ./invitations
import ./child
import ./screens { press, set_up_by_form }

with scenarios

test "a new parent starts a record, and comes straight to it from then on" with test_tabs {
  play(() => {
    tab = open_tab("/")
    join_by_form(tab, "Ann")
    tab.type("Your child's first name", " ")
    tab.click("Start their record")
    expect tab.address() == "/families"
    tab.type("Your child's first name", "Mia")
    tab.click("Start their record")
    expect tab.texts(css("h1")) == ["In Mia's own opinion"]
    tab.visit("/")
    expect tab.texts(css("h1")) == ["In Mia's own opinion"]
  })
}

test "README.md's example goes from a new account to a No more that was misread" with test_tabs {
  set_time_limit(120s)
  play(() => {
    ann = open_tab("/")
    join_by_form(ann, "Ann")
    ann.type("Your child's first name", "Mia")
    for step in [
      "Start their record", "Activities", "Add Playground", "People", "Set up a device",
    ] {
      press(ann, step)
    }

    tablet = open_tab("/", browser: "tablet")
    set_up_by_form(tablet, ann.texts(css("code"))[0])
    for step in ["Diary", "Record an occasion", "Went well", "Save"] { press(ann, step) }
    for step in [css(".start"), "No more"] { press(tablet, step) }

    expect becomes_true(15s, () => ann.is_visible("Too rosy"))
    ann.click("Favorites")
    expect ann.texts(css(".group.no_more b")) == ["Playground"]
    ann.click("Misreadings")
    expect ann.is_visible("Mia liked this less than we thought, the one time we could compare.")
  })
}

test "a new record lists its first steps for the parents, until both are done" with test_tabs {
  play(() => {
    home = Household()
    (ann, steps) = (home.parent.open_tab("/family/{home.id}"), css(".card li :is(a, .badge)"))
    (adding, setting_up) = ("Add a few outings and meals", "Set up Mia's tablet or phone")
    expect ann.is_visible("Before Mia can answer")
    expect ann.texts(steps) == [adding, "To do", setting_up, "To do"]
    di = home.adult("Di", :sitter).open_tab("/family/{home.id}")
    expect di.is_visible("In Mia's own opinion") and not di.is_visible("Before Mia can answer")

    _ = home.activity("Park")
    expect becomes_true(15s, () => ann.texts(steps) == [adding, "Done", setting_up, "To do"])
    _ = home.child()
    expect becomes_true(15s, () => not ann.is_visible("Before Mia can answer"))
    expect ann.count(steps) == 0
  })
}

test "someone with two children chooses between them" with test_tabs {
  play(() => {
    ann = joined("Ann")
    for name in ["Mia", "Leo"] { _ = ann.send(Server.families.start(name)) }
    _ = joined("Mal").send(Server.families.start("Zed"))
    tab = ann.open_tab("/")
    expect tab.texts(css(".families a")) == ["Mia", "Leo"]
    tab.click("Leo")
    expect tab.texts(css("h1")) == ["In Leo's own opinion"]
  })
}

test "a stranger who has a family's address is shown nothing" with test_tabs {
  play(() => {
    family = joined("Ann").send(Server.families.start("Mia"))
    tab = joined("Mal").open_tab("/family/{family}")
    expect tab.is_visible("You aren't in this family.") and not tab.screen().contains("Mia")
  })
}

test "a parent corrects the child's name, or gives up a record that's still empty" with test_tabs {
  play(() => {
    ann = joined("Ann")
    tab = ann.open_tab("/family/{ann.send(Server.families.start("Mai"))}/people")
    tab.click("Change Mai's name")
    tab.type("Your child's first name", "Mia")
    tab.click("Save")
    expect tab.texts(css("h1")) == ["Mia's people"]
    for step in ["Leave this family", "Leave"] { tab.click(step) }
    expect ann.send(Server.families.mine()).is_empty()
  })
}

// ## STARTERS

test "someone who isn't listed can't start a record, but can be a parent in one" with test_tabs {
  play(() => {
    start(["STARTERS=Ann@example.com, cy@example.com"])
    (home, bo) = (Household("ann"), joined("bo"))
    tab = bo.open_tab("/")
    tab.type("Your child's first name", "Leo")
    tab.click("Start their record")
    expect tab.screen().contains("Ask a parent for an invitation.")
    expect bo.send(Server.families.mine()).is_empty()

    _ = bo.send(Server.invitations.accept(home.code(:parent)))
    _ = bo.send(Server.activities.add(home.id, Details { name: "Park" }))
    expect bo.send(Server.families.start("Leo")) fails e and e.kind is :forbidden
  })
}

test "only a whole address counts, whatever its capitals and spaces, and a blank list is none" {
  (setting, may_start) = each(
    ("", true),
    (" \t ", true),
    ("bo@example.com", true),
    (" cy@example.com ,, BO@Example.COM ,", true),
    (",", false),
    ("cy@example.com", false),
    ("jimbo@example.com,bo@example.com.au,o@example.com,example.com", false),
  )

  play(() => {
    start(["STARTERS={setting}"])
    expect (joined("Bo").post_call(Server.families.start("Leo")).status() == 200) == may_start
  })
}

test "an accented capital doesn't matter either" {
  play(() => {
    start(["STARTERS=ÉMILE@example.com"])
    _ = Household("émile")
  })
}

test "a record that was started earlier works as before" {
  play(() => {
    home = Household()
    start(["STARTERS=cy@example.com"])
    _ = home.activity("Park")
    expect home.child().send(Server.child.home()).lists.unanswered.size == 1
  })
}
