// Who may do what. Every query and mutation about a family begins by asking for a Viewer, and gets
// its rows through that.
import calls
import server/backend { User }
import ../share/roles { Role }
import ./state { Family, State }

pub type Action = see_record | manage

// Gives the reason that a role may not do something, or none if it may. The first match wins.
table refusal(role: Role, action: Action) -> Str? {
  :child  | _           => "That part is for the grown-ups."
  :parent | :manage     => none
  _       | :manage     => "Only a parent can do that."
  _       | :see_record => none
}

// Someone who is in a family. Only `viewer` makes one, so no export can skip the check.
pub check Viewer { pub readonly id: Text, pub readonly family: Text, role: Role }

// A stranger gets the same answer whether or not the family exists.
pub fn viewer(db: State, user: User, family: Str, action: Action) -> Viewer {
  claim if succeeds {
    result.id == user.id and result.family == family and db.role_of(family, user.id) == result.role
  }

  role = db.role_of(family, user.id) else fail calls.not_found("You aren't in this family.")
  if refusal(role, action) is some(reason) { fail calls.forbidden(reason) }
  Viewer { id: user.id, family, role }
}

// The page is sent these answers, so that it offers only what the server would allow.
pub fn Viewer.may(self, action: Action) -> Bool { refusal(@role, action) is none }

// ## Families and people

pub data Membership { key family: Text, child_name: Text, role: Role }

pub fn memberships(db: State, user: User) -> List<Membership> {
  db.people.all_with_key(it => it.account, user.id).to_list().map(((key, member)) => {
    Membership { family: key.0, child_name: saved_family(db, key.0).child_name, role: member.role }
  })
}

pub fn Viewer.child_name(self, db: State) -> state.UserName { saved_family(db, @family).child_name }

fn saved_family(db: State, id: Str) -> Family {
  db.families.get(id) else panic("a family is never removed")
}
