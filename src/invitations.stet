// Bringing someone into a family. A parent makes a code and hands it over, and it works once.
import calls
import server/backend { Now, Request, Tx, User }
import ../share/roles { Role }
import ./access
import ./codes
import ./state { database, Invitation, Member, State, UserName }

const lifetime = 168h

// `for_whom` is only there to remind the parents.
export mutation create(
  user: User,
  edit db: State,
  edit tx: Tx,
  family: Text,
  for_whom: UserName,
  role: Role,
) {
  viewer = access.viewer(db, user, family, :manage)
  invitation = Invitation {
    code: codes.random(),
    for_whom,
    role,
    made_by: viewer.id,
    expires: tx.now + lifetime,
  }

  db.invitations.insert((family, tx.new_id()), invitation)
}

export mutation withdraw(user: User, edit db: State, family: Text, id: Text) {
  _ = access.viewer(db, user, family, :manage)
  if not db.invitations.has((family, id)) {
    fail calls.invalid("That invitation has already been used or withdrawn.")
  }

  db.invitations.remove((family, id))
}

// A browser keeps a cookie for a limited time, so each set-up has to begin with a new one. An
// `old_device` got its own before the invitation was made, and isn't another family's.
pub type Holder = visitor | adult | child_device | old_device

pub data Preview { child_name: Text, role: Role, invited_by: Text, holder: Holder }

// Tells whoever holds a code what it's for.
export query preview(user: User?, request: Request, now: Now, code: Text) -> Preview by anyone {
  var signed_in_at: Moment = now
  if user is some(account) and database.members().list_sessions(account.actor()) is [oldest, ..] {
    signed_in_at = oldest.started_at
  }

  database.read(request, db => {
    ((family, _), invitation) = access.invitation(db, code, now)
    is_old = signed_in_at < invitation.expires - lifetime
    Preview {
      child_name: db.child_name(family),
      role: invitation.role,
      invited_by: db.name_of(invitation.made_by),
      holder: match user {
        none => :visitor
        some(account) if db.is_adult(account.id) => :adult
        some(account)
          if is_old and access.memberships(db, account).all(it => it.family == family) =>
            :old_device
        some(_) => :child_device
      },
    }
  })
}

// Returns the id of the family that the caller has joined.
export mutation accept(user: User, edit db: State, edit tx: Tx, code: Text) -> Text {
  ((family, id), invitation) = access.invitation(db, code, tx.now)
  if db.role_of(family, user.id) is not none {
    fail calls.invalid("You're already in this family. Pass the code on to the person it's for.")
  }

  access.check_may_become(db, user, invitation.role)
  if invitation.role == :child and db.child_account(family) is some(previous) {
    db.people.remove((family, previous))
  }

  member = Member {
    role: invitation.role,
    joined_at: tx.now,
    invitation: id,
    invited_by: invitation.made_by,
  }

  db.people.insert((family, user.id), member)
  db.invitations.remove((family, id))
  family
}
