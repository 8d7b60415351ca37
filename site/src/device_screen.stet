// For a grown-up who is holding the child's device, or one that has been shut out.
import calls
import ../../src/account
import ./join_screen { CodeForm }
import ./layout { DeviceLayout, Field }

view DeviceScreen() at "/device" in DeviceLayout {
  live me = await Server.account.signed_in_as()

  <title>"This device"</title>
  if @me.kind == :child {
    <h1>"This is {@me.name}'s device"</h1>
    <a class="button primary" href="/me">"Back to my pictures"</a>
    <SignOutForm child={@me.name}/>
  } else {
    <h1>"This device isn't set up for a child"</h1>
    <CodeForm/>
    <button on.click={Server.sign_out("/")}>"Sign in as an adult"</button>
  }
}

// The child can't sign back in by themselves, so a stray tap mustn't be enough.
view SignOutForm(child: Text) {
  fn sign_out(typed: Text) {
    if not typed.trim().equals_no_case_ascii("sign out") {
      fail calls.invalid("Type the words “sign out”.", field: "typed")
    }

    Server.sign_out("/")
  }

  <form class="card" data-never-store="" on.submit={sign_out(form)}>
    <h2>"Sign this device out"</h2>
    <p class="muted">
      "{child}'s answers will stay. A parent will need to make a new code before {child} can give more."
    </p>

    // Back would put the words into any other kind of field, and a tap would then be enough.
    <Field label="Type “sign out” to confirm" name="typed" required autocomplete="one-time-code"/>
    <button>"Sign out"</button>
  </form>
}
