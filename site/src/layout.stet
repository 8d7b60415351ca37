// What the screens share.
import icons { Icon }
import router
import widgets/dialog
import widgets/toasts
import ../../src/account
import ./sign_in { SignInAgain }

// Goes around every screen.
pub view Layout(children: view()) {
  var was_left = false

  // A browser may keep a page, and bring it back as it was. By then the child may have answered its
  // question, and it may have the words or the code that would let a tap sign them out.
  task load_afresh {
    await Window.wait_for(["pagehide"])
    @was_left = true
    await Window.wait_for(["pageshow"])
    Nav.reload()
  }

  <title>"In Their Own Opinion"</title>
  if Server.session_ended { <SignInAgain/> }

  // An invisible screen keeps its typing and its scroll position.
  <div class.signed-out={Server.session_ended or @was_left}>children()</div>
  <dialog.ConfirmDialog/>
  <toasts.ToastList/>

  // The last title wins, and the screen's may be private.
  if Server.session_ended { <title>"Sign in again"</title> }
}

// Goes around the adults' screens. Some can sign out at a tap, and the child can't sign back in.
pub view AdultLayout(children: view()) in Layout {
  live me = await Server.account.me()

  if @me.kind == :child { <ToChildHome/> } else { children() }
}

// Draws nothing, and puts the child's first screen in this one's place.
pub view ToChildHome() {
  task leave {
    restart on router.url

    if router.url != "/me" { router.replace("/me") }
  }
}

// Goes around the adults' screens that aren't about one family.
pub view PlainLayout(children: view()) in AdultLayout { <Plain>children()</Plain> }

// The same look, for the screens that set the child's device up or sign it out.
pub view DeviceLayout(children: view()) in Layout { <Plain>children()</Plain> }

view Plain(children: view()) {
  <main class="flow narrow"><Wordmark/> children()</main>
}

pub view Wordmark() {
  <a class="brand wordmark" href="/">
    <Icon name={icons.message_circle_heart}/>"In Their Own Opinion"
  </a>
}

// An input and its label. If what's typed is refused, Stet puts the reason after the label, inside
// the div.
pub view Field(label: Str, ...input) {<div><label>{label} <input .../></label></div>}
