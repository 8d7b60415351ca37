// Proofs that a reply doesn't depend on some of the saved data. Each runs one list of queries on
// the record, and on a copy in which that data is swapped for any other. Nothing calls this code,
// and `stet prove` proves it.
//
// Only the queries that are listed here are covered, so add each new one where it belongs.
import time { Date }
import server/backend { Now, User }
import ./access
import ./account
import ./activities
import ./child
import ./diary
import ./families
import ./favorites
import ./misreadings
import ./old_favorites
import ./own_reasons
import ./people
import ./questions
import ./reasons
import ./state { State }
import ./warnings
import ./why

// A refusal can give something away too, so those are compared as well.
type Outcome<T, E> = replied(T) | refused(E)

fn outcome<T, E>(query: fn() -> T fails E) -> Outcome<T, E> {
  :replied(query() catch refusal { return :refused(refusal) })
}

fn same_replies<T>(db: State, swapped: State, queries: fn(State) -> T) -> ProofOnly<Bool> {
  (before, afterward) = (queries(db), queries(swapped))
  proof_only(identical(before, afterward))
}

// Skipping is never treated as an opinion: no list, tally or misreading would be different if the
// child had skipped other questions, or none.
pub fn skips_change_no_figure(
  db: State,
  other: State,
  user: User,
  family: Text,
  activity: Text,
) -> ProofOnly<Bool> fails nothing {
  claim result

  swapped = State { ..copy db, skips: copy other.skips, skips_by_name: copy other.skips_by_name }
  same_replies(
    db,
    swapped,
    state => (
      outcome(() => child.home(user, state)),
      outcome(() => favorites.lists(user, state, family)),
      outcome(() => favorites.history(user, state, family, activity)),
      outcome(() => misreadings.by_activity(user, state, family)),
      outcome(() => misreadings.breakdown(user, state, family)),
      outcome(() => why.counts(user, state, family)),
      outcome(() => old_favorites.candidates(user, state, family)),
    ),
  )
}

// However many adults thought it went well, the favorites, the old favorites and their order are
// the same.
pub fn impressions_change_no_favorite(
  db: State,
  other: State,
  user: User,
  family: Text,
  activity: Text,
) -> ProofOnly<Bool> fails nothing {
  claim result

  swapped = State { ..copy db, impressions: copy other.impressions }
  same_replies(
    db,
    swapped,
    state => (
      outcome(() => favorites.lists(user, state, family)),
      outcome(() => favorites.history(user, state, family, activity)),
      outcome(() => old_favorites.candidates(user, state, family)),
    ),
  )
}

// No question, and no misreading, would be different if the child had given other reasons, or none.
// `misread_lately` is the list of misreadings before the reasons are put beside its answers.
pub fn reasons_change_no_question_or_misreading(
  db: State,
  other: State,
  user: User,
  now: Now,
  family: Text,
) -> ProofOnly<Bool> fails nothing {
  claim result

  swapped = State {
    ..copy db,
    reasons: copy other.reasons,
    own_reasons: copy other.own_reasons,
    warnings: copy other.warnings,
  }

  same_replies(
    db,
    swapped,
    state => (
      outcome(() => questions.unanswered(user, state, now)),
      outcome(
        () => misreadings.misread_lately(state, access.viewer(state, user, family, :see_record))
      ),
      outcome(() => misreadings.breakdown(user, state, family)),
    ),
  )
}

// The child is never shown what the adults thought, even if they call the adults' queries.
pub fn impressions_are_hidden_from_the_child(
  db: State,
  other: State,
  user: User,
  now: Now,
  family: Text,
  activity: Text,
  answer: Text,
  only_activity: Text?,
  day: Date?,
  count: u16,
) -> ProofOnly<Bool> fails nothing {
  claim result

  if db.people.get((family, user.id))?.role != :child { return proof_only(true) }
  swapped = State { ..copy db, impressions: copy other.impressions }
  same_replies(
    db,
    swapped,
    state => (
      outcome(() => account.me(user, state)),
      outcome(() => account.signed_in_as(user, state)),
      outcome(() => child.home(user, state)),
      outcome(() => questions.unanswered(user, state, now)),
      outcome(() => questions.hour(user, state, now)),
      outcome(() => questions.one(user, state, activity, day)),
      outcome(() => reasons.offered(user, state)),
      outcome(() => reasons.current(user, state, answer, activity)),
      outcome(() => diary.newest(user, state, now, family, only_activity, count)),
      outcome(() => misreadings.by_activity(user, state, family)),
      outcome(() => misreadings.breakdown(user, state, family)),
    ),
  )
}

// Someone who asks about a family that they aren't in gets the same reply whatever is saved, so
// they can't even tell whether it exists.
pub fn a_family_is_hidden_from_strangers(
  db: State,
  other: State,
  user: User,
  now: Now,
  family: Text,
  activity: Text,
  only_activity: Text?,
  count: u16,
) -> ProofOnly<Bool> fails nothing {
  claim result

  if db.people.has((family, user.id)) or other.people.has((family, user.id)) {
    return proof_only(true)
  }

  same_replies(
    db,
    other,
    state => (
      outcome(() => families.about(user, state, family)),
      outcome(() => people.list(user, state, now, family)),
      outcome(() => activities.list(user, state, family)),
      outcome(() => favorites.lists(user, state, family)),
      outcome(() => favorites.history(user, state, family, activity)),
      outcome(() => diary.newest(user, state, now, family, only_activity, count)),
      outcome(() => misreadings.by_activity(user, state, family)),
      outcome(() => misreadings.breakdown(user, state, family)),
      outcome(() => why.counts(user, state, family)),
      outcome(() => warnings.mine(user, state, family)),
      outcome(() => own_reasons.list(user, state, family)),
      outcome(() => old_favorites.candidates(user, state, family)),
    ),
  )
}

// The child gets nothing at all from Why, the warnings or the old favorites.
pub fn some_queries_refuse_the_child(db: State, user: User, family: Text) -> Bool fails nothing {
  claim result

  if db.people.get((family, user.id))?.role != :child { return true }
  outcome(() => why.counts(user, db, family)) is :refused(_)
    and outcome(() => warnings.mine(user, db, family)) is :refused(_)
    and outcome(() => old_favorites.candidates(user, db, family)) is :refused(_)
}
