// The child can't sign back in, so no tap of theirs may sign them out.
import test_tabs { BrowserTab, open_tab }
import server/scenarios { wait }
import ./account { sign_in_by_form }
import ./going_back { is_at_first_screen }
import ./household { Household }
import ./main { play }

with scenarios

const confirming = "Type “sign out” to confirm"

// Ann signs in on the tablet, and sets it up from "Your families".
fn hand_over(home: Household) -> BrowserTab {
  tablet = open_tab("/", browser: "tablet")
  sign_in_by_form(tablet, "Ann", "a-password")
  for step in ["Your menu", "Your families"] { tablet.click(step) }
  tablet.type("Invitation code", home.code(:child))
  for step in [
    "Continue",
    "Sign out and continue",
    "This is Mia's device",
    "Finish, and hand it to Mia",
  ] {
    tablet.click(step)
  }

  tablet
}

test "Back from a tablet that was set up from Your families gives the child's first screen"
    with test_tabs {
  play(() => {
    tablet = hand_over(Household())
    tablet.back()
    expect is_at_first_screen(tablet) and not tablet.is_visible("Sign out")
    tablet.visit("/families")
    expect is_at_first_screen(tablet)

    tablet.click("For grown-ups")
    tablet.type(confirming, "sign out")
    tablet.click("Sign out")
    expect tablet.is_visible("Create an account")
  })
}
