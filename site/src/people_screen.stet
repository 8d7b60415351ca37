// Who is in the family. Parents invite and remove people here.
import avatar { Avatar }
import router
import widgets/dialog
import ../../src/families
import ../../src/people { Adult }
import ./child_device { ChildDeviceSection }
import ./family_layout { FamilyLayout }
import ./invitation_views { InvitationList, InviteForm }

view PeopleScreen(family: Text) at "/family/{family}/people" in FamilyLayout {
  live about = await Server.families.about(family)
  live everyone = await Server.people.list(family)

  <title>"{@about.child_name}'s people"</title>
  <header>
    <hgroup>
      <h1>"{@about.child_name}'s people"</h1>
      <p>
        "These adults can see the record and add their impressions. None of them can answer for {@about.child_name}."
      </p>
    </hgroup>
  </header>
  <div class="columns">
    <section>
      <h2>"Adults"</h2>
      <ul class="list adults">
        for adult in @everyone.adults {
          <AdultRow family={family} child={@about.child_name} adult={adult}/>
        }
      </ul>
      <InvitationList family={family} open={@everyone.invitations.filter(it => it.role != :child)}/>
      if @about.may_manage { <InviteForm family={family}/> }
    </section>
    <ChildDeviceSection family={family} about={@about} everyone={@everyone}/>
  </div>
}

view AdultRow(family: Text, child: Text, adult: Adult) {
  <li>
    <Avatar name={adult.name}/>
    <div><b>{adult.name}</b><small>{adult.role.label}</small></div>
    if adult.is_me {
      <button class="ghost small" on.click={leave(family, child, adult)}>
        "Leave this family"
      </button>
    } else if adult.may_remove {
      <button
        class="ghost small"
        aria-label="Remove {adult.name}"
        on.click={remove(family, child, adult)}
      >
        "Remove"
      </button>
    }
  </li>
}

action leave(family: Text, child: Text, me: Adult) {
  skip if running

  detail = device_warning(child, me)
    + "Your impressions will stay. You'd need a new invitation to come back."
  if await dialog.confirm("Leave this family?", detail, accept: "Leave", is_destructive: true) {
    await Server.people.remove(family, me.id, spare_device: not me.takes_device)
    router.push("/families")
  }
}

action remove(family: Text, child: Text, adult: Adult) {
  skip if running

  detail = device_warning(child, adult)
    + "{adult.name} won't see the record any more. Their impressions will stay."
  if await dialog.confirm(
    "Remove {adult.name}?",
    detail,
    accept: "Remove them",
    is_destructive: true,
  ) {
    await Server.people.remove(family, adult.id, spare_device: not adult.takes_device)
  }
}

fn device_warning(child: Str, adult: Adult) -> Text {
  if not adult.takes_device { return "" }
  who = if adult.is_me { "you" } else { adult.name }
  "{child}'s device will be shut out, because {who} set it up. {child}'s answers will stay, but there will be no new ones until a parent sets up a device. "
}
