// What the screens share.
import icons { Icon }
import widgets/dialog
import widgets/toasts
import ./sign_in { SignInAgain }

// Goes around every screen.
pub view Layout(children: view()) {
  <title>"In Their Own Opinion"</title>
  if Server.session_ended { <SignInAgain/> }

  // An invisible screen keeps its typing and its scroll position.
  <div class.signed-out={Server.session_ended}>children()</div>
  <dialog.ConfirmDialog/>
  <toasts.ToastList/>

  // The last title wins, and the screen's may be private.
  if Server.session_ended { <title>"Sign in again"</title> }
}

// Goes around the screens that aren't about one family.
pub view PlainLayout(children: view()) in Layout {
  <main class="flow narrow"><Wordmark/> children()</main>
}

pub view Wordmark() {
  <a class="brand wordmark" href="/">
    <Icon name={icons.message_circle_heart}/>"In Their Own Opinion"
  </a>
}

// An input and its label. If what's typed is refused, Stet puts the reason after the label, inside
// the div.
pub view Field(label: Str, ...input) {<div><label>{label} <input .../></label></div>}
