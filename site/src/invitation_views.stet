// Making an invitation, and the ones that haven't been used yet.
import browser
import locale
import widgets/toasts
import ../../share/roles { Role }
import ../../src/invitations
import ../../src/people { OpenInvitation }
import ./layout { Field }

pub view InviteForm(family: Text) {
  <form
    class="card"
    on.submit={
      await Server.invitations.create(family, form)
      form.reset()
    }
  >
    <h3>"Invite an adult"</h3>
    <div class="field-pair">
      <Field label="Who is it for?" name="for_whom" required autocomplete="off"/>
      <label>
        "Their role"
        <select name="role" value="relative">
          for role in Role.all if role != :child { <option value={role.name}>{role.label}</option> }
        </select>
      </label>
    </div>
    <small class="muted">
      "You'll get a link to pass on. Another parent can do all that you can."
    </small>
    <footer><button>"Make an invitation"</button></footer>
  </form>
}

pub view InvitationList(family: Text, open: List<OpenInvitation>) {
  for invitation in open {
    <InvitationCard family={family} invitation={invitation}/>
  }
}

view InvitationCard(family: Text, invitation: OpenInvitation) {
  <div class="invitation">
    <p>
      <b>"For {invitation.for_whom}"</b>
      <small class="muted">
        "{invitation.role.label} · works once, until {locale.moment_date(invitation.expires, :month_and_day)}"
      </small>
    </p>
    <div class="row">
      if invitation.code is some(code) {
        <code>{code}</code>
        <button
          class="small"
          aria-label="Copy link for {invitation.for_whom}"
          on.click={copy_link(code)}
        >
          "Copy link"
        </button>
      } else {
        <small class="muted">"Only the parent who made this can see its code."</small>
      }
      <button
        class="ghost small"
        aria-label="Withdraw the code for {invitation.for_whom}"
        on.click={await Server.invitations.withdraw(family, invitation.id)}
      >
        "Withdraw"
      </button>
    </div>
  </div>
}

action copy_link(code: Text) {
  skip if running

  if await Clipboard.write("{window.origin}/join#{code}") {
    toasts.show("The link is copied.", kind: :success)
  } else {
    toasts.show("This browser wouldn't copy it. Pass on the code instead.", kind: :warning)
  }
}
