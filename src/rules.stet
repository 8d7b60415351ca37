// The rules that every change has to follow, whichever mutation makes it. Each is given the saved
// data as it was before and after the change, and `user` is the account that's making it.
import ./state { State }

pub fn own_name(before: State, after: State, user: Str) -> Bool {
  after.names.all_changes(before.names, (account, _, _) => account == user)
}

// Anyone may start a family. From then on, only its parents may change it.
pub fn parents_manage(before: State, after: State, user: Str) -> Bool {
  after.families.all_changes(before.families, (family, previous, _) => {
    previous is none or before.role_of(family, user) == :parent
  })
}

// The only way into a family is to start it.
pub fn joins_by_invitation(before: State, after: State, user: Str) -> Bool {
  after.people.all_changes(before.people, ((family, account), _, member) => {
    account == user and not before.families.has(family) and member?.role == :parent
  })
}
