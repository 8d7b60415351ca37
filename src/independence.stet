// Proofs that a reply doesn't depend on some of the saved data. Each runs some queries, swaps that
// data for any other, and runs them again. Nothing calls this code, and `stet prove` proves it.
//
// Only the queries that are listed here are covered, so add each new one where it belongs.
import time { Date }
import server/backend { Now, User }
import ./access
import ./account
import ./activities
import ./child
import ./diary
import ./families
import ./favorites
import ./misreadings
import ./old_favorites
import ./own_reasons
import ./people
import ./questions
import ./reasons
import ./state { State }
import ./warnings
import ./why

// A refusal can give something away too, so those are compared as well.
type Outcome<T, E> = replied(T) | refused(E)

fn outcome<T, E>(query: fn() -> T fails E) -> Outcome<T, E> {
  :replied(query() catch refusal { return :refused(refusal) })
}

// Skipping is never treated as an opinion: no list, tally or misreading would be different if the
// child had skipped other questions, or none.
pub fn skips_change_no_figure(
  edit db: State,
  other: State,
  user: User,
  family: Text,
  activity: Text,
) -> ProofOnly<Bool> fails nothing {
  claim result

  home = outcome(() => child.home(user, db))
  lists = outcome(() => favorites.lists(user, db, family))
  history = outcome(() => favorites.history(user, db, family, activity))
  by_activity = outcome(() => misreadings.by_activity(user, db, family))
  breakdown = outcome(() => misreadings.breakdown(user, db, family))
  counts = outcome(() => why.counts(user, db, family))
  candidates = outcome(() => old_favorites.candidates(user, db, family))

  db.skips = copy other.skips
  db.skips_by_name = copy other.skips_by_name
  afterward = (
    outcome(() => child.home(user, db)),
    outcome(() => favorites.lists(user, db, family)),
    outcome(() => favorites.history(user, db, family, activity)),
    outcome(() => misreadings.by_activity(user, db, family)),
    outcome(() => misreadings.breakdown(user, db, family)),
    outcome(() => why.counts(user, db, family)),
    outcome(() => old_favorites.candidates(user, db, family)),
  )

  proof_only(
    identical((home, lists, history, by_activity, breakdown, counts, candidates), afterward)
  )
}

// However many adults thought it went well, the favorites, the old favorites and their order are
// the same.
pub fn impressions_change_no_favorite(
  edit db: State,
  other: State,
  user: User,
  family: Text,
  activity: Text,
) -> ProofOnly<Bool> fails nothing {
  claim result

  lists = outcome(() => favorites.lists(user, db, family))
  history = outcome(() => favorites.history(user, db, family, activity))
  candidates = outcome(() => old_favorites.candidates(user, db, family))

  db.impressions = copy other.impressions
  afterward = (
    outcome(() => favorites.lists(user, db, family)),
    outcome(() => favorites.history(user, db, family, activity)),
    outcome(() => old_favorites.candidates(user, db, family)),
  )

  proof_only(identical((lists, history, candidates), afterward))
}

// No question, and no misreading, would be different if the child had given other reasons, or none.
// `misread_lately` is the list of misreadings before the reasons are put beside its answers.
pub fn reasons_change_no_question_or_misreading(
  edit db: State,
  other: State,
  user: User,
  now: Now,
  family: Text,
) -> ProofOnly<Bool> fails nothing {
  claim result

  unanswered = outcome(() => questions.unanswered(user, db, now))
  misread =
    outcome(() => misreadings.misread_lately(db, access.viewer(db, user, family, :see_record)))
  breakdown = outcome(() => misreadings.breakdown(user, db, family))

  db.reasons = copy other.reasons
  db.own_reasons = copy other.own_reasons
  db.warnings = copy other.warnings
  afterward = (
    outcome(() => questions.unanswered(user, db, now)),
    outcome(() => misreadings.misread_lately(db, access.viewer(db, user, family, :see_record))),
    outcome(() => misreadings.breakdown(user, db, family)),
  )

  proof_only(identical((unanswered, misread, breakdown), afterward))
}

// The child is refused Why and the warnings.
pub fn why_and_warnings_are_hidden_from_the_child(db: State, user: User, family: Text) -> Bool
    fails nothing {
  claim result

  db.people.get((family, user.id))?.role != :child
    or (outcome(() => why.counts(user, db, family)) is :refused(_)
      and outcome(() => warnings.mine(user, db, family)) is :refused(_))
}

pub fn old_favorites_are_hidden_from_the_child(db: State, user: User, family: Text) -> Bool
    fails nothing {
  claim result

  db.people.get((family, user.id))?.role != :child
    or outcome(() => old_favorites.candidates(user, db, family)) is :refused(_)
}

// The child is never shown what the adults thought, even if they call the adults' queries.
pub fn impressions_are_hidden_from_the_child(
  edit db: State,
  other: State,
  user: User,
  now: Now,
  family: Text,
  activity: Text,
  answer: Text,
  only_activity: Text?,
  day: Date?,
  count: u16,
) -> ProofOnly<Bool> fails nothing {
  claim result

  if db.people.get((family, user.id))?.role != :child { return proof_only(true) }
  me = (outcome(() => account.me(user, db)), outcome(() => account.signed_in_as(user, db)))
  home = outcome(() => child.home(user, db))
  unanswered = outcome(() => questions.unanswered(user, db, now))
  hour = outcome(() => questions.hour(user, db, now))
  question = outcome(() => questions.one(user, db, activity, day))
  entries = outcome(() => diary.newest(user, db, now, family, only_activity, count))
  by_activity = outcome(() => misreadings.by_activity(user, db, family))
  breakdown = outcome(() => misreadings.breakdown(user, db, family))
  about_reasons = (
    outcome(() => reasons.offered(user, db)),
    outcome(() => reasons.current(user, db, answer, activity)),
  )

  db.impressions = copy other.impressions
  afterward = (
    (outcome(() => account.me(user, db)), outcome(() => account.signed_in_as(user, db))),
    outcome(() => child.home(user, db)),
    outcome(() => questions.unanswered(user, db, now)),
    outcome(() => questions.hour(user, db, now)),
    outcome(() => questions.one(user, db, activity, day)),
    outcome(() => diary.newest(user, db, now, family, only_activity, count)),
    outcome(() => misreadings.by_activity(user, db, family)),
    outcome(() => misreadings.breakdown(user, db, family)),
    (
      outcome(() => reasons.offered(user, db)),
      outcome(() => reasons.current(user, db, answer, activity)),
    ),
  )

  proof_only(
    identical(
      (me, home, unanswered, hour, question, entries, by_activity, breakdown, about_reasons),
      afterward,
    )
  )
}

// Someone who asks about a family that they aren't in gets the same reply whatever is saved, so
// they can't even tell whether it exists.
pub fn a_family_is_hidden_from_strangers(
  edit db: State,
  other: State,
  user: User,
  now: Now,
  family: Text,
  activity: Text,
  only_activity: Text?,
  count: u16,
) -> ProofOnly<Bool> fails nothing {
  claim result

  if db.people.has((family, user.id)) or other.people.has((family, user.id)) {
    return proof_only(true)
  }

  before = (
    outcome(() => families.about(user, db, family)),
    outcome(() => people.list(user, db, now, family)),
    outcome(() => activities.list(user, db, family)),
    outcome(() => favorites.lists(user, db, family)),
    outcome(() => favorites.history(user, db, family, activity)),
    outcome(() => diary.newest(user, db, now, family, only_activity, count)),
    outcome(() => misreadings.by_activity(user, db, family)),
    outcome(() => misreadings.breakdown(user, db, family)),
    outcome(() => why.counts(user, db, family)),
    outcome(() => warnings.mine(user, db, family)),
    outcome(() => own_reasons.list(user, db, family)),
    outcome(() => old_favorites.candidates(user, db, family)),
  )

  db = copy other
  afterward = (
    outcome(() => families.about(user, db, family)),
    outcome(() => people.list(user, db, now, family)),
    outcome(() => activities.list(user, db, family)),
    outcome(() => favorites.lists(user, db, family)),
    outcome(() => favorites.history(user, db, family, activity)),
    outcome(() => diary.newest(user, db, now, family, only_activity, count)),
    outcome(() => misreadings.by_activity(user, db, family)),
    outcome(() => misreadings.breakdown(user, db, family)),
    outcome(() => why.counts(user, db, family)),
    outcome(() => warnings.mine(user, db, family)),
    outcome(() => own_reasons.list(user, db, family)),
    outcome(() => old_favorites.candidates(user, db, family)),
  )

  proof_only(identical(before, afterward))
}
