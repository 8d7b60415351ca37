// Parents are told when the child says that something hurt or was scary.
import server/backend { User }
import server/private_rows { Private }
import ../share/roles { Role }
import ./access
import ./activities { Card }
import ./reasons { ReasonCard }
import ./state { State, Warning }

// Gives it to each parent who doesn't already have one for that answer and reason.
pub fn put_up(edit db: State, family: Str, id: Str, warning: Warning) {
  for (_, parent) in db.people.all_with_key(it => it.role, (family, Int(Role.parent))).keys() {
    subject = (family, parent, warning.activity, warning.answer, warning.reason.name)
    if db.warnings.count_by(it => it.subject, subject) == 0 {
      db.warnings.insert((family, parent, id), Private(family, warning))
    }
  }
}

pub data Unseen { key id: Text, activity: Card, reason: ReasonCard, at: Moment }

// Newest first.
export query mine(user: User, db: State, family: Text) -> List<Unseen> {
  viewer = access.viewer(db, user, family, :see_record)
  viewer.warnings(db).map(((id, warning)) => Unseen {
    id,
    activity: Card(warning.activity, viewer.activity(db, warning.activity)),
    reason: reasons.card(db, viewer, :standard(warning.reason)),
    at: warning.at,
  })
}

// A warning that's put up afresh has a new id, so an old screen can't clear it.
export mutation mark_seen(user: User, edit db: State, family: Text, id: Text) {
  viewer = access.viewer(db, user, family, :manage)
  db.warnings.remove((family, viewer.id, id))
}
