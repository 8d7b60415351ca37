// Where an invitation's link leads. The code follows a #, which keeps it out of servers' logs.
import router
import ../../src/account
import ../../src/child
import ../../src/invitations { Preview }
import ./layout { DeviceLayout, Field, ToChildHome }
import ./sign_in { SignInForm }

view JoinScreen() at "/join" in DeviceLayout {
  live me = await Server.account.me()
  var held = ""
  live code = if router.fragment().is_empty() and router.arrival == :replaced {
    @held
  } else {
    router.fragment()
  }

  // An unused code lets a tap sign the child out, so it mustn't stay where Back would find it.
  task take_code_from_address {
    restart on router.fragment()

    if @me.is_child and not router.fragment().is_empty() {
      @held = router.fragment()
      router.replace("/join")
    }
  }

  <title>"Join a family"</title>
  if @me.is_child and @code.is_empty() {
    <ToChildHome/>
  } else if @code.is_empty() {
    <h1>"Join a family"</h1>
    <CodeForm/>
  } else {
    <CodeLookup code={@code} is_child={@me.is_child}/>
  }
}

pub view CodeForm() {
  // Someone may paste the whole link.
  fn look_up(code: Text) { router.push("/join#{code.cut_last('#').1 else code}") }

  <form class="card" data-never-store="" on.submit={look_up(form)}>
    <h2>"Did a parent give you a code?"</h2>
    <Field
      label="Invitation code"
      name="code"
      placeholder="xxxx-xxxx-xxxx"
      required
      autocomplete="off"
      autocapitalize="none"
    />
    <button>"Continue"</button>
  </form>
}

view CodeLookup(code: Text, is_child: Bool) {
  live found = Server.invitations.preview(code)

  if is_child and (@found.failure is not none or (@found is some(it) and it.role != :child)) {
    <ToChildHome/>
  } else if @found.failure is some(refusal) {
    <h1>"Join a family"</h1>
    <p class="alert warning" role="alert">{refusal.message}</p>
    <CodeForm/>
  } else if @found is some(preview) {
    if preview.role == :child {
      <DeviceSetUp code={code} preview={preview}/>
    } else {
      <AdultInvitation code={code} preview={preview}/>
    }
  }
}

view AdultInvitation(code: Text, preview: Preview) {
  <h1>"{preview.invited_by} has invited you as {preview.child_name}'s {preview.role.name}"</h1>
  <p class="muted">
    "You'll see what {preview.child_name} says about outings and meals, and can note how you thought each one went."
  </p>
  if preview.holder != :visitor {
    <button
      class="primary"
      on.click={
        family = await Server.invitations.accept(code)
        router.replace("/family/{family}")
      }
    >
      "Accept the invitation"
    </button>
  } else {
    <SignInForm/>
  }
}

view DeviceSetUp(code: Text, preview: Preview) {
  live name = preview.child_name

  <h1>"Set up this device for {@name}"</h1>
  <p class="muted">
    "Whatever is pressed here will be recorded as {@name}'s own answer. So let {@name} do the pressing, even when you think you know."
  </p>
  match preview.holder {
    :adult => {
      <p class="alert warning">
        "An adult is signed in here. {@name} needs a browser of their own."
      </p>
      <button on.click={Server.sign_out("/join#{code}")}>"Sign out and continue"</button>
    }
    :old_device => {
      <p>"This browser was set up before, and has to start afresh. No answer will be lost."</p>
      <button class="primary" on.click={Server.sign_out("/join#{code}")}>
        "Sign out and continue"
      </button>
    }
    :visitor => {
      <button class="primary" on.click={await Server.child.create_account(code)}>
        "This is {@name}'s device"
      </button>
    }
    :child_device => {
      <button
        class="primary"
        on.click={
          _ = await Server.invitations.accept(code)
          router.replace("/me")
        }
      >
        "Finish, and hand it to {@name}"
      </button>
    }
  }
}
