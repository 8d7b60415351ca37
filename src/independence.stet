// Proofs that a reply doesn't depend on one of the tables. Each runs some queries, swaps that table
// for any other, and runs them again. Nothing calls this code, and `stet prove` proves it.
//
// Only the queries that are listed here are covered, so add each new one where it belongs.
import server/backend { User }
import ./child
import ./favorites
import ./misreadings
import ./state { State }

// A refusal can give something away too, so those are compared as well.
type Outcome<T, E> = replied(T) | refused(E)

fn outcome<T, E>(query: fn() -> T fails E) -> Outcome<T, E> {
  :replied(query() catch refusal { return :refused(refusal) })
}

// Skipping is never treated as an opinion: no list, tally or misreading would be different if the
// child had skipped other questions, or none.
pub fn skips_change_no_figure(
  edit db: State,
  other: State,
  user: User,
  family: Text,
  activity: Text,
) -> ProofOnly<Bool> fails nothing {
  claim result

  home = outcome(() => child.home(user, db))
  lists = outcome(() => favorites.lists(user, db, family))
  history = outcome(() => favorites.history(user, db, family, activity))
  by_activity = outcome(() => misreadings.by_activity(user, db, family))
  breakdown = outcome(() => misreadings.breakdown(user, db, family))

  db.skips = copy other.skips
  afterward = (
    outcome(() => child.home(user, db)),
    outcome(() => favorites.lists(user, db, family)),
    outcome(() => favorites.history(user, db, family, activity)),
    outcome(() => misreadings.by_activity(user, db, family)),
    outcome(() => misreadings.breakdown(user, db, family)),
  )

  proof_only(identical((home, lists, history, by_activity, breakdown), afterward))
}

// However many adults thought it went well, the favorites and their order are the same.
pub fn impressions_change_no_favorite(
  edit db: State,
  other: State,
  user: User,
  family: Text,
  activity: Text,
) -> ProofOnly<Bool> fails nothing {
  claim result

  lists = outcome(() => favorites.lists(user, db, family))
  history = outcome(() => favorites.history(user, db, family, activity))

  db.impressions = copy other.impressions
  afterward = (
    outcome(() => favorites.lists(user, db, family)),
    outcome(() => favorites.history(user, db, family, activity)),
  )

  proof_only(identical((lists, history), afterward))
}
