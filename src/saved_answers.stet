// What the child has said, in terms of the saved rows alone. The claims about saving an answer and
// those about reading one both use these words, so they meet in the middle. None of this is built.
import time { Date }
import server/private_rows
import ../share/opinions { Opinion }
import ../share/reason_kinds { Reason }
import ./state { Answer, State }

pub spec fn answer(db: State, family: Str, activity: Str, id: Str) -> Answer? {
  row = try db.answers.row((family, activity, id))
  row.read(private_rows.read_as(row.owner))
}

// Whether that's the opinion in the answer with the greatest id.
pub spec fn is_latest(db: State, family: Str, activity: Str, opinion: Opinion) -> Bool {
  any id: Text {
    answer(db, family, activity, id)?.opinion == opinion and every other: Text {
      if db.answers.row((family, activity, other)) is not none { other <= id }
    }
  }
}

pub spec fn is_answered(db: State, family: Str, activity: Str, day: Date) -> Bool {
  any id: Text { answer(db, family, activity, id)?.day == day }
}

// Like `is_latest`, among the answers about one occasion.
pub spec fn is_last_word(
  db: State,
  family: Str,
  activity: Str,
  day: Date,
  opinion: Opinion,
) -> Bool {
  any id: Text {
    answer(db, family, activity, id)?.day == day
      and answer(db, family, activity, id)?.opinion == opinion
      and every other: Text {
        if answer(db, family, activity, other)?.day == day { other <= id }
      }
  }
}

pub spec fn got_again_twice(db: State, family: Str, activity: Str) -> Bool {
  any day: Date {
    any other: Date {
      day != other
        and is_last_word(db, family, activity, day, :again)
        and is_last_word(db, family, activity, other, :again)
    }
  }
}

pub spec fn pressed(db: State, family: Str, activity: Str, answer_id: Str, number: Int) -> Reason? {
  row = try db.reasons.row((family, activity, answer_id, number))
  row.read(private_rows.read_as(row.owner))?.reason
}

// Whether that's the last reason that was pressed for an answer.
pub spec fn is_reason(
  db: State,
  family: Str,
  activity: Str,
  answer_id: Str,
  reason: Reason,
) -> Bool {
  any number: Int {
    pressed(db, family, activity, answer_id, number) == reason and every other: Int {
      if db.reasons.row((family, activity, answer_id, other)) is not none { other <= number }
    }
  }
}
