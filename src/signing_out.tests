// The child can't sign back in, so no tap of theirs may sign them out.
import random
import test_tabs { BrowserTab, open_tab }
import server/scenarios { anonymous, checkpoint, wait }
import ./account { joined, mailed_code, sign_in_by_form }
import ./household { Household }
import ./main { play }
import ./reset
import ./screens {
  confirming, in_chromium, is_at_first_screen, set_up_by_form, set_up_by_link, sign_out,
}

with scenarios

// Ann signs in on the tablet, and sets it up from "Your families".
fn hand_over(home: Household) -> BrowserTab {
  tablet = open_tab("/", browser: "tablet")
  sign_in_by_form(tablet, "Ann", "a-password")
  for step in ["Your menu", "Your families"] { tablet.click(step) }
  set_up_by_form(tablet, home.code(:child), is_signed_in: true)
  tablet
}

test "signing the child's device out takes more than a tap" with test_tabs {
  play(() => {
    tablet = Household().child().open_tab("/")
    tablet.click("For grown-ups")
    sign_out(tablet, typed: "aaaa")
    expect tablet.is_visible("This is Mia's device")
    sign_out(tablet, typed: "Sign out")
    expect tablet.is_visible("Create an account")
  })
}

test "another family's code doesn't offer to sign out a child's device" with test_tabs {
  play(() => {
    mia = Household().child()
    wait(1h)
    tablet = mia.open_tab("/join#{Household("Bob", "Leo").code(:child)}")
    tablet.click("Finish, and hand it to Leo")
    expect tablet.screen().contains("already has another child's account")
  })
}

test "Back from a tablet that was set up from Your families gives the child's first screen"
    with test_tabs {
  set_time_limit(120s)
  play(() => {
    tablet = hand_over(Household())
    tablet.back()
    expect is_at_first_screen(tablet) and not tablet.is_visible("Sign out")
    tablet.visit("/families")
    expect is_at_first_screen(tablet)

    tablet.click("For grown-ups")
    sign_out(tablet)
    expect tablet.is_visible("Create an account")
  })
}

test "Back doesn't bring back the words that a grown-up typed" with test_tabs {
  set_time_limit(120s)
  play(() => {
    tablet = Household().child().open_tab("/me")
    tablet.click("For grown-ups")
    tablet.type(confirming, "sign out")
    tablet.click("Back to my pictures")
    tablet.back()
    expect tablet.value(confirming) == ""
  })
}

// The simulated browser always loads a page afresh.
test "a page that Chromium has kept brings back neither the words nor a code" with test_tabs {
  set_time_limit(120s)
  play(() => {
    home = Household()
    tablet = in_chromium(home.child().open_tab("/me"))
    wait(1s)
    tablet.visit(if each(false, true) { "/join#{home.code(:child)}" } else { "/device" })
    if tablet.is_visible(confirming) { tablet.type(confirming, "sign out") }
    tablet.visit("/me")
    tablet.back()
    wait(1s)
    expect is_at_first_screen(tablet) or tablet.value(confirming) == ""
  })
}

test "Forward doesn't bring back a code that a grown-up opened and left unused" with test_tabs {
  set_time_limit(120s)
  play(() => {
    home = Household()
    tablet = home.child().open_tab("/me")
    wait(1h)
    tablet.visit("/join#{home.code(:child)}")
    expect tablet.is_visible("Sign out and continue")
    tablet.back()
    tablet.forward()
    expect is_at_first_screen(tablet)
  })
}

// ## Any address, however it's reached

// Every screen's address but the child's own, with each kind of code.
fn addresses(home: Household, activity: Str) -> List<Text> {
  (_, since) = (joined("bo"), checkpoint())
  anonymous().send(Server.reset.send_link("bo@example.com"))
  sections = [
    "",
    "/diary",
    "/misreadings",
    "/why",
    "/activities",
    "/activities/{activity}",
    "/people",
  ]
  sections.map(it => "/family/{home.id}{it}") + [
    "/",
    "/families",
    "/account",
    "/forgot-password",
    "/reset",
    "/reset#{mailed_code("bo", since)}",
    "/join",
    "/join#abcd-abcd-abcd",
    "/join#{home.code(:parent)}",
    "/family/another",
  ]
}

test "with the child's account, each adults' screen gives the child's first screen" with test_tabs {
  set_time_limit(5m)
  play(() => {
    home = Household()
    all = addresses(home, home.activity("Zoo").id)

    // Ann leaves them all in the tablet's history.
    tablet = open_tab("/", browser: "tablet")
    sign_in_by_form(tablet, "Ann", "a-password")
    for address in all { tablet.visit(address) }
    set_up_by_link(tablet, home.code(:child), is_signed_in: true)

    for _ in all {
      tablet.back()
      expect is_at_first_screen(tablet)
    }

    for address in all {
      tablet.visit(address)
      expect is_at_first_screen(tablet)
    }
  })
}

type Move = back | forward | reload | grown_ups | type_the_words | to_my_pictures | open_a_code
type Seed = Int where 0 <= it <= 19

// A grown-up may begin to sign the tablet out, and think better of it.
test "whatever a grown-up left undone, no tap signs the child out after Back, Forward or a reload" (
  seed: Seed,
) with test_tabs {
  set_time_limit(120s)
  play(() => {
    home = Household()
    tablet = hand_over(home)
    var rng = random.new(seed), behind = 1, ahead = 0
    for _ in 0..16 {
      (move, address) = (Move.all[rng.below(Move.all.size)], tablet.address())
      match move {
        :back if behind > 0 => {
          (behind, ahead) = (behind - 1, ahead + 1)
          tablet.back()
        }
        :forward if ahead > 0 => {
          (behind, ahead) = (behind + 1, ahead - 1)
          tablet.forward()
        }
        :back | :forward => continue
        :reload => tablet.reload()
        :grown_ups | :type_the_words => {
          if address == "/me" { tablet.click("For grown-ups") }
          if move == :type_the_words and tablet.is_visible(confirming) {
            tablet.type(confirming, "sign out")
          }
        }
        :to_my_pictures => if address == "/device" { tablet.click("Back to my pictures") }
        :open_a_code => {
          wait(1s)
          tablet.visit("/join#{home.code(:child)}")
          expect tablet.is_visible("Sign out and continue")
        }
      }

      if move is :back | :forward | :reload {
        wait(1s)
        if tablet.address() == "/device" { tablet.click("Sign out") }
        expect is_at_first_screen(tablet) or tablet.is_visible("This is Mia's device")
      } else if tablet.address() != address {
        (behind, ahead) = (behind + 1, 0)
      }
    }
  })
}
