// Who is in a family, and leaving it.
import calls
import server/backend { Now, User }
import ../share/roles { Role }
import ./access
import ./state { State }

pub data Adult {
  key id: Text,
  name: Text,
  role: Role,
  is_me: Bool,
  may_remove: Bool,
  takes_device: Bool,  // whether the child's device would be shut out if they went
}

// `needs_renewing` is only ever true for a parent, since nobody else can do it.
pub data ChildDevice { id: Text, set_up_by: Text, since: Moment, needs_renewing: Bool }

// Chrome drops the device's cookie after 400 days.
const renew_after = 24h * 365

// `code` is none unless the caller made the invitation.
pub data OpenInvitation { key id: Text, for_whom: Text, role: Role, expires: Moment, code: Text? }

pub data People {
  adults: List<Adult> = [],
  device: ChildDevice? = none,
  invitations: List<OpenInvitation> = [],
}

export query list(user: User, db: State, now: Now, family: Text) -> People {
  viewer = access.viewer(db, user, family, :see_record)
  var people = People {}
  for ((_, id), member) in viewer.members(db) {
    if member.role == :child {
      set_up_by = db.name_of(member.invited_by else "")
      needs_renewing = viewer.may(:manage) and now - member.joined_at >= renew_after
      people.device = ChildDevice { id, set_up_by, since: member.joined_at, needs_renewing }
      continue
    }

    people.adults.push(Adult {
      id,
      name: db.name_of(id),
      role: member.role,
      is_me: id == viewer.id,
      may_remove: viewer.may_remove(id, member),
      takes_device: takes_device(db, family, id),
    })
  }

  for ((_, id), invitation) in viewer.invitations(db, now) {
    state.Invitation { for_whom, role, expires, .. } = invitation
    people.invitations.push(OpenInvitation {
      id,
      for_whom,
      role,
      expires,
      code: viewer.code_of(invitation),
    })
  }

  people
}

fn takes_device(db: State, family: Str, adult: Str) -> Bool {
  db.role_of(family, adult) == :parent and db.has_device_from(family, adult)
}

// To leave, an adult removes themselves. The page passes `spare_device` if its confirmation gave no
// warning, since a device may have been set up while that was open.
export mutation remove(
  user: User,
  edit db: State,
  family: Text,
  id: Text,
  spare_device: Bool = false,
) {
  viewer = access.viewer(db, user, family, if id == user.id { :leave } else { :manage })
  member = db.people.get((family, id)) else fail calls.invalid("They're no longer in this family.")
  if not viewer.may_remove(id, member) {
    fail calls.forbidden("The parent who started this record can't be removed.")
  }

  shuts_out = takes_device(db, family, id)
  db.people.remove((family, id))
  if member.role == :parent and db.is_vacant(family) {
    db.families.remove(family)
    _ = db.own_reasons.remove_range(:under(family))
    _ = db.skips.remove_range(:under(family))
    _ = db.skips_by_name.remove_range(:under(family))
  } else if member.role == :parent and db.count_role(family, :parent) == 0 {
    fail calls.invalid("You're the only parent. Invite another before you leave.")
  }

  // This comes after those checks, since a family with a device in it isn't vacant.
  if shuts_out and db.child_account(family) is some(device) {
    if spare_device {
      fail calls.invalid(
        "{db.child_name(family)}'s device has just been set up, and this would shut it out. Nothing was changed."
      )
    }

    db.people.remove((family, device))
  }

  // Otherwise their old codes would work again if they were ever invited back.
  for key in db.invitations.all().under(family).keys() {
    // This tells the prover that the loop only removes their invitations to this family.
    invariant every other: (Text, Text) {
      db.invitations.row(other) == (old db).invitations.row(other)
        or (db.invitations.row(other) is none
          and other.0 == family
          and (old db).invitations.row(other)?.made_by == id)
    }

    if db.invitations.get(key)?.made_by == id { db.invitations.remove(key) }
  }
}
