// The page. Each screen is a view with an address, in one of the files that's imported here.
import calls { CallError }
import router
import site
import ./layout { Layout }
import ./account_screen
import ./activities_screen
import ./activity_screen
import ./child_home_screen
import ./child_layout
import ./device_screen
import ./diary_screen
import ./families_screen
import ./family_layout
import ./favorites_screen
import ./join_screen
import ./last_press
import ./misreadings_screen
import ./people_screen
import ./question_screen
import ./reset_screens
import ./why_screen
import ./voice { BrowserVoice, Voice }
import ./welcome { Welcome }

with Voice = BrowserVoice {}

// The child can't sign back in. These are all in AdultLayout, or take typed words or a parent's
// unused code, or are for a device that isn't the child's.
claim never uses Server.sign_out except [
  families_screen.FamiliesScreen, family_layout.AccountMenu, reset_screens.ChoosePassword,
  device_screen.SignOutForm, join_screen.DeviceSetUp, device_screen.DeviceScreen,
]

const config = site.Config {}

// This takes a screen's place if there's no such address, or if a query that the screen awaits is
// refused.
view ErrorPage(error: CallError) at else in Layout {
  // If a session has just ended, the layout is already offering a sign-in.
  if error.kind is :signed_out and not Server.session_ended {
    <Welcome/>
  } else {
    is_for_child = router.segments().first() == "me"
    <div class="dead-end">
      if is_for_child and error.kind is :unreachable | :failed {
        <h1>"That didn't open."</h1>

        // A link to the address that's showing would load the page afresh, which needs the network.
        <button class="button" on.click={router.replace("/me")}>"Go to the start"</button>
      } else {
        <h1>
          {if is_for_child { last_press.fit_for_the_child(error.message) } else { error.message }}
        </h1>
        <a class="button" href="/">"Go to the start"</a>
      }
    </div>
  }
}
