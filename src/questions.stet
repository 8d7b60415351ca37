// What the child is asked, and their answers.
import calls
import time { Date }
import server/backend { Now, Tx, User }
import server/private_rows { Private }
import ../share/days
import ../share/opinions { Opinion }
import ./access { Viewer }
import ./activities { Card }
import ./names { as_read }
import ./saved_answers
import ./state { Answer, State }

// `day` is none if the child has brought the activity up by themselves.
pub data Question { activity: Card, day: Date? }

// Both lists are oldest first. They have each day that has begun anywhere, since a screen can't
// pass the device's date to a query that it awaits. The page holds back those that haven't begun
// there.
pub data Unanswered { waiting: List<Question> = [], skipped: List<Question> = [] }

export query unanswered(user: User, db: State, now: Now) -> Unanswered {
  // Nobody gets another try at a "no more" by recording an earlier day.
  claim every family: Text {
    if succeeds and access.is_child_of(db, user, family) {
      every question in result.waiting + result.skipped { not is_another_try(db, family, question) }
    }
  }

  // A question that has been skipped is never waiting.
  claim every family: Text {
    if succeeds and access.is_child_of(db, user, family) {
      every question in result.waiting { not has_skip(db, family, question) }
    }
  }

  child = access.child(db, user)
  var found = Unanswered {}
  for (key, _) in child.occasions(db) {
    invariant every it in found.waiting { not is_another_try(db, child.family, it) }
    invariant every it in found.skipped { not is_another_try(db, child.family, it) }
    invariant every it in found.waiting { not has_skip(db, child.family, it) }

    (_, activity, day) = key
    if not is_asked(db, child, activity, day, now) { continue }
    question = Question { activity: Card(activity, child.activity(db, activity)), day }
    prove not is_another_try(db, child.family, question)
    if is_skipped(db, child, activity, day) {
      found.skipped.push(question)
    } else {
      found.waiting.push(question)
    }
  }

  found
}

// Whether it's about the occasion of a "no more" or an earlier one. If nobody asked for that
// answer, or its occasion had gone, it's also any day before the one on which it was given.
spec fn is_another_try(db: State, family: Str, question: Question) -> Bool {
  day = question.day else return false
  any id: Text {
    saved_answers.answer(db, family, question.activity.id, id) is some(given)
      and given.opinion == :no_more
      and (if given.day is some(about) {
        day <= about
      } else {
        day < (given.given_on else time.date(given.at + 14h))
          or (given.removed_day is some(removed) and day <= removed)
      })
  }
}

spec fn has_skip(db: State, family: Str, question: Question) -> Bool {
  question.day is some(day) and db.skips.row((family, question.activity.id, day)) is not none
}

pub fn is_skipped(db: State, viewer: Viewer, activity: Str, day: Date) -> Bool {
  db.skips.has((viewer.family, activity, day))
    or (db.activities.get((viewer.family, activity)) is some(saved)
      and db.skips_by_name.has((viewer.family, as_read(saved.name), day)))
}

pub fn is_asked(db: State, viewer: Viewer, activity: Str, day: Date, now: Moment) -> Bool {
  days.is_recent(day, now) and not viewer.has_answer(db, activity, given => settles(given, day))
}

// Once the child has answered about a day, or said "no more" unasked, they aren't asked about
// earlier days. Otherwise an adult could follow today's "no more" with a better day last week.
fn settles(given: Answer, day: Date) -> Bool {
  match given.day {
    some(about) => day <= about
    none if given.opinion != :no_more => false
    none if given.removed_day is some(removed) and day <= removed => true
    none => day < given.day_given()
  }
}

// The page corrects its date by this. Only the hour matters, so it seldom has to be sent.
export query hour(user: User, db: State, now: Now) -> Moment {
  _ = access.child(db, user)
  now.round_down(1h)
}

// This doesn't look for the occasion, so that removing one can't snatch a question from the screen.
export query one(user: User, db: State, activity: Text, day: Date?) -> Question {
  child = access.child(db, user)
  Question { activity: Card(activity, child.activity(db, activity)), day }
}

// The question is the one that was on the child's screen, and `today` is that device's date.
// Returns the answer's id, to give a reason for.
export mutation answer(
  user: User,
  edit db: State,
  edit tx: Tx,
  question: Question,
  opinion: Opinion,
  today: Date? = none,
) -> Text {
  // The child is heard unless the activity has gone or been renamed, and the button that they
  // pressed becomes their latest answer.
  claim every home: Text {
    if access.is_child_of(old db, user, home) {
      succeeds
          == ((old db).activities.row((home, question.activity.id))?.name == question.activity.name)
        and (fails or saved_answers.is_latest(db, home, question.activity.id, opinion))
    }
  }

  // A "no more" closes the question that was on the screen, whatever has become of its occasion. If
  // there was no question, it closes the days before this one.
  claim every home: Text {
    if access.is_child_of(old db, user, home) and succeeds and opinion == :no_more {
      every day: Date {
        if is_meant_to_close(question, today, old tx.now, day) {
          is_another_try(db, home, Question { activity: question.activity, day })
        }
      }
    }
  }

  // The id that's returned is the latest answer's, so a reason for it goes to what they just said.
  claim every home: Text {
    if access.is_child_of(old db, user, home) and succeeds {
      saved_answers.answer(db, home, question.activity.id, result)?.opinion == opinion
        and every other: Text {
          if db.answers.row((home, question.activity.id, other)) is not none { other <= result }
        }
    }
  }

  // No words are put in their mouth, about this activity or any other.
  claim every key: (Text, Text, Text) {
    if db.answers.row(key) != (old db).answers.row(key) {
      key.1 == question.activity.id
        and saved_answers.answer(db, key.0, key.1, key.2) == Answer {
          opinion,
          day: if question.day is some(asked) and db.occasions.has((key.0, key.1, asked)) {
            question.day
          } else {
            none
          },
          at: old tx.now,
          given_on: days.local_date(today, old tx.now),
          removed_day: if question.day is some(asked)
              and not db.occasions.has((key.0, key.1, asked))
              and asked <= time.date(old tx.now + 14h) {
            question.day
          } else {
            none
          },
        }
    }
  }

  child = access.child(db, user)
  (family, activity) = (child.family, question.activity.id)
  if child.activity(db, activity).name != question.activity.name {
    fail calls.invalid("This has a new name. Have another look.")
  }

  // If an adult has just removed the occasion, the answer still counts for the activity. A day that
  // hasn't come never had one, and a "no more" about it would stop the questions until then.
  is_in_diary = question.day is some(date) and db.occasions.has((family, activity, date))
  was_removed = not is_in_diary and question.day is some(day) and days.has_begun(day, tx.now)
  given = Answer {
    opinion,
    day: if is_in_diary { question.day } else { none },
    at: tx.now,
    given_on: days.local_date(today, tx.now),
    removed_day: if was_removed { question.day } else { none },
  }

  if child.latest_answer(db, activity) is some((latest, previous)) and is_repeat(given, previous) {
    return latest
  }

  // The store promises this even if the clock goes back, but not in a claim that a proof could use.
  id = tx.new_id()
  if not db.is_after_every_answer(family, activity, id) {
    panic("a new id sorts after the old ones")
  }

  db.answers.insert((family, activity, id), Private(family, given))
  id
}

spec fn is_meant_to_close(question: Question, today: Date?, now: Moment, day: Date) -> Bool {
  asked = question.day else return day < days.local_date(today, now)
  day <= asked <= time.date(now + 14h)
}

// A child may like pressing a button over and over. That's still one answer.
fn is_repeat(given: Answer, previous: Answer) -> Bool {
  // A change of mind is never dropped.
  claim if result { given.opinion == previous.opinion }

  given == Answer { ..previous, at: given.at } and given.at - previous.at < 1h
}

// This only stops the question from being put to the child again. It can't touch their answers.
export mutation skip(user: User, edit db: State, edit tx: Tx, activity: Text, day: Date) {
  claim identical(db, State { ..old db, skips: db.skips, skips_by_name: db.skips_by_name })

  // It's saved for any day that an adult could record, whatever has become of its occasion.
  claim every home: Text {
    if access.is_child_of(old db, user, home)
        and (old db).activities.row((home, activity)) is not none
        and days.is_recent(day, old tx.now) {
      succeeds and db.skips.row((home, activity, day)) is not none
    }
  }

  child = access.child(db, user)
  key = (child.family, activity, day)
  name = db.activities.get((child.family, activity))?.name else return
  if db.occasions.has(key) or days.is_recent(day, tx.now) {
    db.skips.put(key, tx.now)
    db.skips_by_name.put((child.family, as_read(name), day), tx.now)
  }
}
