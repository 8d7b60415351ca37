// Starting a family's record, and finding the ones that someone is in.
import calls { Edit }
import server/backend { Tx, User }
import ./access { Membership }
import ./state { Family, Member, State, UserName }

export query mine(user: User, db: State) -> List<Membership> { access.memberships(db, user) }

// What each of the adults' screens needs to know.
pub data About { child_name: UserName, may_manage: Bool }

export query about(user: User, db: State, family: Text) -> About {
  viewer = access.viewer(db, user, family, :see_record)
  About { child_name: db.child_name(family), may_manage: viewer.may(:manage) }
}

// Makes the caller the first parent of a new family, and returns its id.
export mutation start(user: User, edit db: State, edit tx: Tx, child_name: UserName) -> Text {
  access.check_may_become(db, user, :parent)
  access.check_may_start(user, tx.members)
  family = tx.new_id()
  db.families.insert(family, Family { child_name })
  db.people.insert((family, user.id), Member { role: :parent, joined_at: tx.now })
  family
}

export mutation rename_child(
  user: User,
  edit db: State,
  family: Text,
  name: Edit<UserName>,
) -> UserName {
  _ = access.viewer(db, user, family, :manage)
  child_name = name.over(db.child_name(family))
  db.families.put(family, Family { child_name })
  child_name
}
