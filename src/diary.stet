// The occasions on which the child did an activity, and what each adult made of them.
import calls { Edit, Seen }
import time { Date }
import server/backend { Now, Tx, User }
import server/private_rows { Private }
import ../share/days
import ../share/impressions { Impression }
import ../share/opinions { Opinion }
import ./access { Viewer }
import ./activities { Card }
import ./questions
import ./readings { Reading }
import ./reasons { ReasonCard }
import ./state { Occasion, SavedImpression, State }

// `reading` is none until the child answers.
pub data AdultView {
  key adult: Text,
  name: Text,
  is_mine: Bool,
  impression: Impression,
  reading: Reading?,
}

// A question is `unanswered` if the child is no longer being asked it.
pub type Reply = answered(Opinion) | skipped | waiting | unanswered

pub data Entry {
  activity: Card,
  day: Date,
  reply: Reply,
  reason: ReasonCard?,
  adults: List<AdultView>,
  may_remove: Bool,
}

fn reply(db: State, viewer: Viewer, activity: Str, day: Date, now: Moment) -> Reply {
  // A skip is never shown as an answer, and never hides one.
  claim every opinion: Opinion {
    (result == :answered(opinion)) == (viewer.last_word_on(db, activity, day)?.1.opinion == opinion)
  }

  if viewer.last_word_on(db, activity, day) is some((_, said)) { return :answered(said.opinion) }
  if questions.is_skipped(db, viewer, activity, day) { return :skipped }
  if questions.is_asked(db, viewer, activity, day, now) { :waiting } else { :unanswered }
}

fn entry(db: State, viewer: Viewer, activity: Str, day: Date, now: Moment) -> Entry {
  // Each adult's own impression is compared with the child's last word, if there is one.
  claim if succeeds {
    every shown in result.adults {
      any (adult, saved) in viewer.impressions(db, activity, day) {
        adult == shown.adult and match (shown.reading, viewer.last_word_on(db, activity, day)) {
          (some(reading), some((_, said))) => readings.is_fair(reading, saved, said.opinion)
          (none, none) => true
          else => false
        }
      }
    }
  }

  answer = viewer.last_word_on(db, activity, day)
  adults = viewer.impressions(db, activity, day).map(((adult, saved)) => AdultView {
    name: db.name_of(adult),
    is_mine: adult == viewer.id,
    adult,
    impression: saved.impression,
    reading: answer.map(
      ((_, said)) => readings.compare(saved.impression.verdict, said.opinion, saved.is_late)
    ),
  })

  Entry {
    activity: Card(activity, viewer.activity(db, activity)),
    day,
    reply: reply(db, viewer, activity, day, now),
    reason: reasons.of_answer(db, viewer, activity, answer?.0),
    adults,
    may_remove: viewer.may_remove_occasion(viewer.occasion(db, activity, day))
      and viewer.may_remove_impressions(db, activity, day)
      and not db.is_answered(viewer.family, activity, day),
  }
}

pub data Diary { entries: List<Entry>, has_more: Bool }

// Gives the newest `count` occasions, of one activity or of all.
export query newest(
  user: User,
  db: State,
  now: Now,
  family: Text,
  activity: Text?,
  count: u16,
) -> Diary {
  viewer = access.viewer(db, user, family, :see_record)
  var found = viewer.occasions(db).filter(((key, _)) => activity is none or activity == key.1)
  found.reverse()
  has_more = found.size > count
  found.truncate(count)
  Diary { entries: found.map(((key, _)) => entry(db, viewer, key.1, key.2, now)), has_more }
}

// `impression` is none if the adult wasn't there.
pub data Report { activity: Text, day: Date, impression: Impression? }

// If someone else has already recorded that activity for that day, this adds to their occasion.
export mutation record(user: User, edit db: State, edit tx: Tx, family: Text, report: Report) {
  viewer = access.viewer(db, user, family, :record)
  Report { activity, day, .. } = report
  _ = viewer.activity(db, activity)
  if not db.occasions.has((family, activity, day)) {
    if not days.is_recent(day, tx.now) {
      fail calls.invalid("Choose today or one of the six days before.", field: "day")
    }

    db.occasions.insert((family, activity, day), Occasion {
      recorded_by: viewer.id,
      recorded_at: tx.now,
    })
  }

  impression = report.impression else return
  if db.impressions.has((family, activity, day, viewer.id)) {
    fail calls.invalid("Your impression of that day is already in the diary.")
  }

  saved = SavedImpression { impression, is_late: db.is_answered(family, activity, day) }
  db.impressions.insert((family, activity, day, viewer.id), Private(family, saved))
}

export mutation change_impression(
  user: User,
  edit db: State,
  family: Text,
  activity: Text,
  day: Date,
  edited: Edit<Impression>,
) -> Impression {
  viewer = access.viewer(db, user, family, :record)
  (_, saved) = viewer.impressions(db, activity, day).first_where(((adult, _)) => adult == viewer.id)
    else fail calls.not_found("That's no longer in the diary.")
  if db.is_answered(family, activity, day) {
    fail calls.invalid("{db.child_name(family)} has answered, so your impression stays as it was.")
  }

  impression = edited.over(saved.impression)
  db.impressions.put((family, activity, day, viewer.id), Private(family, SavedImpression {
    impression,
  }))

  impression
}

// This is for an occasion that was recorded by mistake. Its impressions go with it, but not a skip.
export mutation remove(user: User, edit db: State, now: Now, family: Text, seen: Seen<Entry>) {
  viewer = access.viewer(db, user, family, :record)
  (activity, day) = (seen.value.activity.id, seen.value.day)
  if not viewer.may_remove_occasion(viewer.occasion(db, activity, day)) {
    fail calls.forbidden("Only a parent, or whoever recorded this, can remove it.")
  }

  if db.is_answered(family, activity, day) {
    fail calls.invalid("{db.child_name(family)} has answered, so this stays in the diary.")
  }

  if not viewer.may_remove_impressions(db, activity, day) {
    fail calls.forbidden("Someone else has added an impression, so only a parent can remove this.")
  }

  seen.check_unchanged(entry(db, viewer, activity, day, now))
  for (adult, _) in viewer.impressions(db, activity, day) {
    // This tells the prover that only this occasion's impressions are touched, and whose.
    invariant every key: (Text, Text, Date, Text) {
      identical(db.impressions.row(key), (old db).impressions.row(key))
        or (db.impressions.row(key) is none
          and key.0 == family
          and key.1 == activity
          and key.2 == day
          and (key.3 == viewer.id or viewer.may(:manage)))
    }

    db.impressions.remove((family, activity, day, adult))
  }

  db.occasions.remove((family, activity, day))
}
