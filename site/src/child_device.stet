// The part of the People screen about the child, and the device that they answer on.
import editing { Draft }
import locale
import widgets/dialog
import ../../src/account { UserName }
import ../../src/families { About }
import ../../src/invitations
import ../../src/people { ChildDevice, People }
import ./invitation_views { InvitationList }

pub view ChildDeviceSection(family: Text, about: About, everyone: People) {
  live child = about.child_name
  live open = everyone.invitations.filter(invitation => invitation.role == :child)

  <section class="device">
    <h2>"{@child}'s device"</h2>
    if everyone.device is some(device) {
      <p class="status success">
        "Set up by {device.set_up_by} on {locale.moment_date(device.since)}"
      </p>
    } else {
      <p class="status warning">"Not set up yet"</p>
    }
    <p class="muted">
      "{@child}'s account has no password. It lives on one tablet or phone, and answers can only come from there. Setting up another device shuts the last one out."
    </p>
    if not @open.is_empty() {
      <p>"On {@child}'s device, open this site, choose “I have a code”, and enter this."</p>
      <InvitationList family={family} open={@open}/>
    }
    if about.may_manage {
      <div class="row">
        if @open.is_empty() {
          <button
            class.primary={everyone.device is none}
            on.click={await Server.invitations.create(family, @child, :child)}
          >
            if everyone.device is none { "Set up a device" } else { "Move to another device" }
          </button>
        }
        if everyone.device is some(device) {
          <button on.click={shut_out(family, @child, device)}>"Shut out the current device"</button>
        }
      </div>
      <NameForm family={family} name={about.child_name}/>
    }
  </section>
}

view NameForm(family: Text, name: UserName) {
  var draft = Draft.of(name)

  <details>
    <summary>"Change {name}'s name"</summary>
    <form
      class="row"
      edits={edit @draft}
      key={family}
      on.submit={await Server.families.rename_child(family, form)}
    >
      <div><input aria-label="Your child's first name" value={edit @draft} required/></div>
      <button>"Save"</button>
    </form>
  </details>
}

action shut_out(family: Text, child: Text, device: ChildDevice) {
  skip if running

  detail = "{child}'s answers will stay, but there will be no new ones until you set up a device."
  if await dialog.confirm(
    "Shut out {child}'s device?",
    detail,
    accept: "Shut it out",
    is_destructive: true,
  ) {
    await Server.people.remove(family, device.id)
  }
}
