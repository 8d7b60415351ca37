// The child can't sign back in, so no tap of theirs may sign them out.
import test_tabs { BrowserTab, open_tab }
import server/scenarios { anonymous, checkpoint, wait }
import ./account { joined, mailed_code, sign_in_by_form }
import ./household { Household }
import ./main { play }
import ./questions { is_at_first_screen }
import ./reset

with scenarios

const confirming = "Type “sign out” to confirm"

// Ann signs in on the tablet, and sets it up from "Your families".
fn hand_over(home: Household) -> BrowserTab {
  tablet = open_tab("/", browser: "tablet")
  sign_in_by_form(tablet, "Ann", "a-password")
  for step in ["Your menu", "Your families"] { tablet.click(step) }
  tablet.type("Invitation code", home.code(:child))
  for step in [
    "Continue",
    "Sign out and continue",
    "This is Mia's device",
    "Finish, and hand it to Mia",
  ] {
    tablet.click(step)
  }

  tablet
}

test "Back from a tablet that was set up from Your families gives the child's first screen"
    with test_tabs {
  play(() => {
    tablet = hand_over(Household())
    tablet.back()
    expect is_at_first_screen(tablet) and not tablet.is_visible("Sign out")
    tablet.visit("/families")
    expect is_at_first_screen(tablet)

    tablet.click("For grown-ups")
    tablet.type(confirming, "sign out")
    tablet.click("Sign out")
    expect tablet.is_visible("Create an account")
  })
}

// ## Any address, however it's reached

// Every screen's address but the child's own, with each kind of code.
fn addresses(home: Household, activity: Str) -> List<Text> {
  (_, since) = (joined("bo"), checkpoint())
  anonymous().send(Server.reset.send_link("bo@example.com"))
  sections = [
    "",
    "/diary",
    "/misreadings",
    "/why",
    "/activities",
    "/activities/{activity}",
    "/people",
  ]
  sections.map(it => "/family/{home.id}{it}") + [
    "/",
    "/families",
    "/account",
    "/forgot-password",
    "/reset",
    "/reset#{mailed_code("bo", since)}",
    "/join",
    "/join#abcd-abcd-abcd",
    "/join#{home.code(:parent)}",
    "/family/another",
  ]
}

test "with the child's account, each adults' screen gives the child's first screen" with test_tabs {
  set_time_limit(120s)
  play(() => {
    home = Household()
    all = addresses(home, home.activity("Zoo").id)

    // Ann leaves them all in the tablet's history.
    tablet = open_tab("/", browser: "tablet")
    sign_in_by_form(tablet, "Ann", "a-password")
    for address in all { tablet.visit(address) }
    tablet.visit("/join#{home.code(:child)}")
    for step in ["Sign out and continue", "This is Mia's device", "Finish, and hand it to Mia"] {
      tablet.click(step)
    }

    for _ in all {
      tablet.back()
      expect is_at_first_screen(tablet)
    }

    for address in all {
      tablet.visit(address)
      expect is_at_first_screen(tablet)
    }
  })
}

type Move = back | forward | reload | grown_ups | type_the_words | to_my_pictures | open_a_code

// A grown-up may begin to sign the tablet out, and think better of it.
test "whatever a grown-up left undone, no tap signs the child out after Back, Forward or a reload" (
  moves: [Move; 8],
) with test_tabs {
  set_time_limit(120s)
  play(() => {
    home = Household()
    tablet = hand_over(home)
    var behind = 1, ahead = 0
    for move in moves {
      address = tablet.address()
      match move {
        :back if behind > 0 => {
          (behind, ahead) = (behind - 1, ahead + 1)
          tablet.back()
        }
        :forward if ahead > 0 => {
          (behind, ahead) = (behind + 1, ahead - 1)
          tablet.forward()
        }
        // Reloading a parent's unused code is opening it.
        :reload if not address.starts_with("/join") => tablet.reload()
        :back | :forward | :reload => continue
        :grown_ups | :type_the_words => {
          if address == "/me" { tablet.click("For grown-ups") }
          if move == :type_the_words and tablet.is_visible(confirming) {
            tablet.type(confirming, "sign out")
          }
        }
        :to_my_pictures => if address == "/device" { tablet.click("Back to my pictures") }
        :open_a_code => {
          wait(1s)
          tablet.visit("/join#{home.code(:child)}")
          if address == "/me" { expect tablet.is_visible("Sign out and continue") }
        }
      }

      if move is :back | :forward | :reload {
        wait(1s)
        if tablet.address() == "/device" { tablet.click("Sign out") }
        expect is_at_first_screen(tablet) or tablet.is_visible("This is Mia's device")
      } else if tablet.address() != address {
        (behind, ahead) = (behind + 1, 0)
      }
    }
  })
}
