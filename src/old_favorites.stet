// The activities that the child has asked for more than once, so that the adults can be reminded of
// those that haven't been done lately. Nothing here reads an adult's impression or a skip.
import time { Date }
import server/backend { User }
import ../share/opinions { Opinion }
import ./access { Viewer }
import ./activities { Card }
import ./favorites
import ./names { spelling }
import ./reasons { ReasonCard }
import ./saved_answers
import ./state { State }

// `agains` counts occasions, and `reason` is the latest answer's.
pub data Candidate {
  activity: Card,
  agains: Int,
  last_done: Date,
  latest: Opinion,
  reason: ReasonCard?,
}

fn candidate(db: State, viewer: Viewer, activity: Card) -> Candidate? {
  claim if db.activities.has((viewer.family, activity.id)) {
    (result is not none) == is_candidate(db, viewer.family, activity.id)
  }

  standing = favorites.standing(db, viewer, activity)
  latest = try standing.latest
  if latest == :no_more or standing.tally.again < 2 { return none }
  Candidate {
    activity,
    agains: standing.tally.again,
    last_done: try viewer.last_done(db, activity.id),
    latest,
    reason: standing.reason,
  }
}

// Whether it would be an old favorite if it were left long enough, in terms of the saved rows.
spec fn is_candidate(db: State, family: Str, id: Str) -> Bool {
  db.activities.has((family, id))
    and (any day: Date { db.occasions.row((family, id, day)) is not none })
    and saved_answers.got_again_twice(db, family, id)
    and not saved_answers.is_latest(db, family, id, :no_more)
}

// These are in the order that they'd be shown, however lately they were done, since a screen can't
// pass the device's date to a query that it awaits. The page picks those that are old there.
export query candidates(user: User, db: State, family: Text) -> List<Candidate> {
  claim if succeeds {
    every id: Text {
      result.any(it => it.activity.id == id) == is_candidate(db, family, id)
    }
  }

  // The harm would be to have the child taken back to something that they've refused.
  claim if succeeds {
    every it in result {
      not saved_answers.is_latest(db, family, it.activity.id, :no_more)
    }
  }

  // Each has the child's latest answer, and the latest day that it has in the diary.
  claim if succeeds {
    every it in result {
      saved_answers.is_latest(db, family, it.activity.id, it.latest)
        and db.occasions.row((family, it.activity.id, it.last_done)) is not none
        and every day: Date {
          if db.occasions.row((family, it.activity.id, day)) is not none { day <= it.last_done }
        }
    }
  }

  // The most Agains come first, and then the one that was done longest ago.
  claim if succeeds {
    every i in 1..result.size {
      result[i - 1].agains > result[i].agains
        or (result[i - 1].agains == result[i].agains
          and result[i - 1].last_done <= result[i].last_done)
    }
  }

  viewer = access.viewer(db, user, family, :see_record)
  found = activities.cards(db, viewer).filter_map(card => candidate(db, viewer, card))
  found.sorted_by(it => (-it.agains, it.last_done, spelling(it.activity.name)))
}
