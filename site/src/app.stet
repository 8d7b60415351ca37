// The page. Each screen is a view with an address, in one of the files that's imported here.
import calls { CallError }
import site
import ./layout { Layout }
import ./account_screen
import ./activities_screen
import ./activity_screen
import ./child_home_screen
import ./device_screen
import ./diary_screen
import ./families_screen
import ./favorites_screen
import ./join_screen
import ./misreadings_screen
import ./people_screen
import ./question_screen
import ./reset_screens
import ./voice { BrowserVoice, Voice }
import ./welcome { Welcome }

with Voice = BrowserVoice {}

const config = site.Config {}

// This takes a screen's place if there's no such address, or if a query that the screen awaits is
// refused.
view ErrorPage(error: CallError) at else in Layout {
  // If a session has just ended, the layout is already offering a sign-in.
  if error.kind is :signed_out and not Server.session_ended {
    <Welcome/>
  } else {
    <div class="dead-end">
      <h1>{error.message}</h1>
      <a class="button" href="/">"Go to the start"</a>
    </div>
  }
}
