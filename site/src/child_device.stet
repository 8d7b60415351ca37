// The part of the People screen about the child, and the device that they answer on.
import editing { Draft }
import locale
import widgets/dialog
import ../../src/account { UserName }
import ../../src/families { About }
import ../../src/invitations
import ../../src/people { ChildDevice, People }
import ./invitation_views { InvitationList }

pub view ChildDeviceSection(family: Text, about: About, everyone: People) {
  live child = about.child_name
  live open = everyone.invitations.filter(invitation => invitation.role == :child)

  <section class="device">
    <h2>"{@child}'s device"</h2>
    if everyone.device is some(device) {
      <p class="status success">
        "Set up by {device.set_up_by} on {locale.moment_date(device.since)}"
      </p>
    } else {
      <p class="status warning">"Not set up yet"</p>
    }
    <RenewalWarning family={family} child={@child} device={everyone.device}/>
    <p class="muted">
      "{@child}'s account has no password. It lives on one tablet or phone, and answers can only come from there. Setting up another device shuts the last one out."
    </p>
    if not @open.is_empty() {
      <p>"On {@child}'s device, open this site, choose “I have a code”, and enter this."</p>
      <InvitationList family={family} open={@open}/>
    }
    if about.may_manage {
      <div class="row">
        if @open.is_empty() {
          <button
            class.primary={everyone.device is none}
            on.click={await Server.invitations.create(family, @child, :child)}
          >
            match everyone.device {
              none => "Set up a device"
              some(device) if device.needs_renewing => "Set it up afresh"
              some(_) => "Move to another device"
            }
          </button>
        }
        if everyone.device is some(device) {
          <button on.click={shut_out(family, @child, device)}>"Shut out the current device"</button>
        }
      </div>
      <NameForm family={family} name={about.child_name}/>
    }
  </section>
}

pub view RenewalWarning(family: Text, child: Text, device: ChildDevice?) {
  if device?.needs_renewing != true { return }
  <div class="alert warning">
    <div class="stack">
      <h3>"Set {child}'s device up afresh"</h3>
      <p>
        "It was set up a year or more ago, and its browser may sign it out after 400 days. You can use the same device, and {child}'s answers will all stay."
      </p>
      <ol>
        <li>
          "In "
          <a href="/family/{family}/people">"People"</a>
          ", choose “Set it up afresh” to get a code."
        </li>
        <li>
          "On {child}'s device, choose “For grown-ups”, and then “Sign out”, unless it's signed out already."
        </li>
        <li>"On that device, choose “I have a code”, enter the code, and follow the steps."</li>
      </ol>
    </div>
  </div>
}

view NameForm(family: Text, name: UserName) {
  var draft = Draft.of(name)

  <details>
    <summary>"Change {name}'s name"</summary>
    <form
      class="row"
      edits={edit @draft}
      key={family}
      on.submit={await Server.families.rename_child(family, form)}
    >
      <div><input aria-label="Your child's first name" value={edit @draft} required/></div>
      <button>"Save"</button>
    </form>
  </details>
}

action shut_out(family: Text, child: Text, device: ChildDevice) {
  skip if running

  detail = "{child}'s answers will stay, but there will be no new ones until you set up a device."
  if await dialog.confirm(
    "Shut out {child}'s device?",
    detail,
    accept: "Shut it out",
    is_destructive: true,
  ) {
    await Server.people.remove(family, device.id)
  }
}
