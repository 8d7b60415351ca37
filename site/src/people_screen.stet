// Who is in the family. Parents invite and remove people here.
import avatar { Avatar }
import router
import widgets/dialog
import ../../src/families
import ../../src/people { Adult }
import ./child_device { ChildDeviceSection }
import ./family_layout { FamilyLayout }
import ./invitation_views { InvitationList, InviteForm }

view PeopleScreen(family: Text) at "/family/{family}/people" in FamilyLayout {
  live about = await Server.families.about(family)
  live everyone = await Server.people.list(family)

  <title>"{@about.child_name}'s people"</title>
  <header>
    <hgroup>
      <h1>"{@about.child_name}'s people"</h1>
      <p>
        "These adults can see the record and add their impressions. None of them can answer for {@about.child_name}."
      </p>
    </hgroup>
  </header>
  <div class="columns">
    <section>
      <h2>"Adults"</h2>
      <ul class="list adults">
        for adult in @everyone.adults {
          <AdultRow family={family} adult={adult}/>
        }
      </ul>
      <InvitationList family={family} open={@everyone.invitations.filter(it => it.role != :child)}/>
      if @about.may_manage { <InviteForm family={family}/> }
    </section>
    <ChildDeviceSection family={family} about={@about} everyone={@everyone}/>
  </div>
}

view AdultRow(family: Text, adult: Adult) {
  <li>
    <Avatar name={adult.name}/>
    <div><b>{adult.name}</b><small>{adult.role.label}</small></div>
    if adult.is_me {
      <button class="ghost small" on.click={leave(family, adult.id)}>"Leave this family"</button>
    } else if adult.may_remove {
      <button class="ghost small" aria-label="Remove {adult.name}" on.click={remove(family, adult)}>
        "Remove"
      </button>
    }
  </li>
}

action leave(family: Text, my_id: Text) {
  skip if running

  detail = "Your impressions will stay. You'd need a new invitation to come back."
  if await dialog.confirm("Leave this family?", detail, accept: "Leave", is_destructive: true) {
    await Server.people.remove(family, my_id)
    router.push("/families")
  }
}

action remove(family: Text, adult: Adult) {
  skip if running

  detail = "They won't see the record any more. Their impressions will stay."
  if await dialog.confirm(
    "Remove {adult.name}?",
    detail,
    accept: "Remove them",
    is_destructive: true,
  ) {
    await Server.people.remove(family, adult.id)
  }
}
