// Where an invitation's link leads. The code follows a #, which keeps it out of servers' logs.
import router
import ../../src/account
import ../../src/child
import ../../src/invitations { Preview }
import ./layout { DeviceLayout, Field, ToChildHome }
import ./sign_in { SignInForm }

view JoinScreen() at "/join" in DeviceLayout {
  live me = await Server.account.me()
  live link = invitation_link(hides_code: @me.kind == :child)

  <title>"Join a family"</title>
  if @me.kind == :child {
    <ForTheChild code={@link.code}/>
  } else {
    <ForAnyoneElse code={@link.code}/>
  }
}

// An unused code lets a tap sign the child out, so on their device it mustn't stay where Back would
// find it. There it's taken out of the address, and held for as long as this visit lasts.
helper invitation_link(hides_code: Bool) {
  var held = ""

  // The view stays as Back or Forward moves between two visits to /join. So `held` only counts
  // straight after the `replace` below, or either of those would bring the code back.
  pub live code = if router.fragment().is_empty() and router.arrival == :replaced {
    @held
  } else {
    router.fragment()
  }

  task take_code_from_address {
    restart on router.fragment()

    if hides_code and not router.fragment().is_empty() {
      @held = router.fragment()
      router.replace("/join")
    }
  }
}

// The child gets their first screen, unless this is an unused code for a child's device.
view ForTheChild(code: Text) {
  if code.is_empty() { <ToChildHome/> } else { <DeviceCodeLookup code={code}/> }
}

view DeviceCodeLookup(code: Text) {
  live found = Server.invitations.preview(code)

  if @found.failure is not none {
    <ToChildHome/>
  } else if @found is some(preview) {
    if preview.role == :child {
      <DeviceSetUp code={code} preview={preview}/>
    } else {
      <ToChildHome/>
    }
  }
}

view ForAnyoneElse(code: Text) {
  if code.is_empty() {
    <h1>"Join a family"</h1>
    <CodeForm/>
  } else {
    <CodeLookup code={code}/>
  }
}

view CodeLookup(code: Text) {
  live found = Server.invitations.preview(code)

  if @found.failure is some(refusal) {
    <h1>"Join a family"</h1>
    <p class="alert warning" role="alert">{refusal.message}</p>
    <CodeForm/>
  } else if @found is some(preview) {
    if preview.role == :child {
      <DeviceSetUp code={code} preview={preview}/>
    } else {
      <AdultInvitation code={code} preview={preview}/>
    }
  }
}

pub view CodeForm() {
  // Someone may paste the whole link.
  fn look_up(code: Text) { router.push("/join#{code.cut_last('#').1 else code}") }

  <form class="card" data-never-store="" on.submit={look_up(form)}>
    <h2>"Did a parent give you a code?"</h2>
    <Field
      label="Invitation code"
      name="code"
      placeholder="xxxx-xxxx-xxxx"
      required
      autocomplete="off"
      autocapitalize="none"
    />
    <button>"Continue"</button>
  </form>
}

view AdultInvitation(code: Text, preview: Preview) {
  <h1>"{preview.invited_by} has invited you as {preview.child_name}'s {preview.role.name}"</h1>
  <p class="muted">
    "You'll see what {preview.child_name} says about outings and meals, and can note how you thought each one went."
  </p>
  if preview.holder != :visitor {
    <button
      class="primary"
      on.click={
        family = await Server.invitations.accept(code)
        router.replace("/family/{family}")
      }
    >
      "Accept the invitation"
    </button>
  } else {
    <SignInForm/>
  }
}

view DeviceSetUp(code: Text, preview: Preview) {
  live name = preview.child_name

  <h1>"Set up this device for {@name}"</h1>
  <p class="muted">
    "Whatever is pressed here will be recorded as {@name}'s own answer. So let {@name} do the pressing, even when you think you know."
  </p>
  match preview.holder {
    :adult => {
      <p class="alert warning">
        "An adult is signed in here. {@name} needs a browser of their own."
      </p>
      <button on.click={Server.sign_out("/join#{code}")}>"Sign out and continue"</button>
    }
    :old_device => {
      <p>"This browser was set up before, and has to start afresh. No answer will be lost."</p>
      <button class="primary" on.click={Server.sign_out("/join#{code}")}>
        "Sign out and continue"
      </button>
    }
    :visitor => {
      <button class="primary" on.click={await Server.child.create_account(code)}>
        "This is {@name}'s device"
      </button>
    }
    :child_device => {
      <button
        class="primary"
        on.click={
          _ = await Server.invitations.accept(code)
          router.replace("/me")
        }
      >
        "Finish, and hand it to {@name}"
      </button>
    }
  }
}
