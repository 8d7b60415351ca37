// Parents are told when the child says that something hurt or was scary.
import server/backend { User }
import server/private_rows { Private }
import ../share/reason_kinds { Standard }
import ../share/roles { Role }
import ./access
import ./activities { Card }
import ./reasons { ReasonCard }
import ./state { State, Warning }

spec fn saved(db: State, family: Str, parent: Str, id: Str) -> Warning? {
  row = try db.warnings.row((family, parent, id))
  row.read(private_rows.read_as(row.owner))
}

pub spec fn is_warned(
  db: State,
  family: Str,
  parent: Str,
  activity: Str,
  answer: Str,
  reason: Standard,
) -> Bool {
  any id: Text {
    saved(db, family, parent, id) is some(warning)
      and warning.activity == activity
      and warning.answer == answer
      and warning.reason == reason
  }
}

fn has_one_like(db: State, family: Str, parent: Str, warning: Warning) -> Bool {
  claim if result {
    is_warned(db, family, parent, warning.activity, warning.answer, warning.reason)
  }

  subject = (family, parent, warning.activity, warning.answer, Int(warning.reason))

  // This shows the prover a warning, if the index has any.
  spec keys = db.warnings.rows_with(it => it.subject, subject).keys()
  prove if keys.size > 0 {
    saved(db, family, parent, keys[0].2) is some(found)
      and found.activity == warning.activity
      and found.answer == warning.answer
      and found.reason == warning.reason
  }

  db.warnings.count_by(it => it.subject, subject) > 0
}

// Gives it to each parent who doesn't already have one for that answer and reason.
pub fn put_up(edit db: State, family: Str, id: Str, warning: Warning) {
  claim identical(db, State { ..old db, warnings: db.warnings })
  claim every parent: Text {
    if db.people.row((family, parent))?.role == :parent {
      is_warned(db, family, parent, warning.activity, warning.answer, warning.reason)
    }
  }

  claim every key: (Text, Text, Text) {
    identical(db.warnings.row(key), (old db).warnings.row(key))
      or ((old db).warnings.row(key) is none
        and key.0 == family
        and db.people.row((family, key.1))?.role == :parent)
  }

  parents = db.people.all_with_key(it => it.role, (family, Int(Role.parent))).keys()
  for done, (_, parent) in parents {
    invariant identical(db, State { ..old db, warnings: db.warnings })
    invariant every i in 0..done {
      is_warned(db, family, parents[i].1, warning.activity, warning.answer, warning.reason)
    }

    invariant every key: (Text, Text, Text) {
      identical(db.warnings.row(key), (old db).warnings.row(key))
        or ((old db).warnings.row(key) is none
          and key.0 == family
          and db.people.row((family, key.1))?.role == :parent)
    }

    if not has_one_like(db, family, parent, warning) {
      db.warnings.insert((family, parent, id), Private(family, warning))
    }
  }
}

pub data Unseen { key id: Text, activity: Card, reason: ReasonCard, at: Moment }

// Newest first.
export query mine(user: User, db: State, family: Text) -> List<Unseen> {
  viewer = access.viewer(db, user, family, :see_record)
  viewer.warnings(db).map(((id, warning)) => Unseen {
    id,
    activity: Card(warning.activity, viewer.activity(db, warning.activity)),
    reason: reasons.card(db, viewer, :standard(warning.reason)),
    at: warning.at,
  })
}

// A warning that's put up afresh has a new id, so an old screen can't clear it.
export mutation mark_seen(user: User, edit db: State, family: Text, id: Text) {
  viewer = access.viewer(db, user, family, :manage)
  db.warnings.remove((family, viewer.id, id))
}
