// The child's reasons for their answers.
import calls
import time { Date }
import server/backend { Tx, User }
import server/private_rows { Private }
import ../share/reason_kinds { places, Reason, Standard }
import ./access { Viewer }
import ./saved_answers
import ./state { GivenReason, State, Warning }
import ./warnings

// A reason as it's shown, to the child as well as the adults.
pub data ReasonCard { reason: Reason, words: Text, emoji: Text, photo: Text? = none }

pub fn card(db: State, viewer: Viewer, reason: Reason) -> ReasonCard {
  match reason {
    :standard(it) => ReasonCard { reason, words: it.label, emoji: it.emoji }
    :own(id) => {
      own = db.own_reasons.get((viewer.family, id))
        else panic("a reason stays while its family does")
      ReasonCard { reason, words: own.words, emoji: own.symbol.emoji, photo: own.photo?.id }
    }
  }
}

// An answer's reason is the last that was pressed for it.
pub fn of_answer(db: State, viewer: Viewer, activity: Str, answer: Str?) -> ReasonCard? {
  card(db, viewer, try viewer.reason_for(db, activity, try answer))
}

// The reason for the child's last word on one occasion.
pub fn of_occasion(db: State, viewer: Viewer, activity: Str, day: Date) -> ReasonCard? {
  of_answer(db, viewer, activity, viewer.last_word_on(db, activity, day)?.0)
}

// What's in each of the buttons' places. An empty one stays empty, so that no other moves.
export query offered(user: User, db: State) -> List<ReasonCard?> {
  child = access.child(db, user)
  Standard.all.map(it => some(card(db, child, :standard(it))))
    + places.map(place => db.reason_at(child.family, place).map(id => card(db, child, :own(id))))
}

export query current(user: User, db: State, answer: Text, activity: Text) -> ReasonCard? {
  of_answer(db, access.child(db, user), activity, answer)
}

// `answer` is the id that `questions.answer` returned, so it may no longer be the latest.
export mutation give(
  user: User,
  edit db: State,
  edit tx: Tx,
  answer: Text,
  activity: Text,
  reason: Reason,
) {
  // It changes no answer, and nothing else that the rest of the record is worked out from.
  claim identical(db, State { ..old db, reasons: db.reasons, warnings: db.warnings })

  // The child is heard about any of their answers, with any of their family's reasons, and what
  // they pressed becomes that answer's reason.
  claim every home: Text {
    if access.is_child_of(old db, user, home) {
      succeeds
          == ((old db).answers.row((home, activity, answer)) is not none
            and (if reason is :own(id) { (old db).own_reasons.row((home, id)) is not none }))
        and (fails or saved_answers.is_reason(db, home, activity, answer, reason))
    }
  }

  // No words are put in their mouth, about this answer or any other.
  claim every key: (Text, Text, Text, Int) {
    if db.reasons.row(key) != (old db).reasons.row(key) {
      key.1 == activity
        and key.2 == answer
        and saved_answers.pressed(db, key.0, key.1, key.2, key.3) == reason
    }
  }

  // The harm would be for the child to say that it hurt, or was scary, and a parent not to be told.
  claim every home: Text {
    if access.is_child_of(old db, user, home)
        and succeeds
        and reason is :standard(alarm)
        and alarm is :it_hurt | :scary
        and not saved_answers.is_reason(old db, home, activity, answer, reason) {
      every parent: Text {
        if db.people.row((home, parent))?.role == :parent {
          warnings.is_warned(db, home, parent, activity, answer, alarm)
        }
      }
    }
  }

  child = access.child(db, user)
  family = child.family
  if not db.answers.has((family, activity, answer)) {
    fail calls.not_found("That answer wasn't found.")
  }

  // One that has been put away may still be on their screen.
  if reason is :own(id) { _ = child.own_reason(db, id) }

  if child.reason_for(db, activity, answer) == reason { return }
  number = db.next_reason_number(family, activity, answer)
  given = GivenReason { reason, at: tx.now }
  db.reasons.insert((family, activity, answer, number), Private(family, given))
  if reason is :standard(it) and it.is_alarm() {
    warnings.put_up(edit db, family, tx.new_id(), Warning {
      activity,
      answer,
      reason: it,
      at: tx.now,
    })
  }
}
