// How a Viewer reads the child's answers and reasons, with the proofs that those are the ones that
// saved_answers.stet describes.
part of access

// In the order that they were given.
pub fn Viewer.answers(self, db: State, activity: Str) -> List<Answer> {
  claim every one: Answer {
    result.has(one) == any id: Text { saved_answers.answer(db, @family, activity, id) == one }
  }

  claim every opinion: Opinion {
    (result.last()?.opinion == opinion) == saved_answers.is_latest(db, @family, activity, opinion)
  }

  claim every day: Date {
    every opinion: Opinion {
      (result.last_where(it => it.day == day)?.opinion == opinion)
        == saved_answers.is_last_word(db, @family, activity, day, opinion)
    }
  }

  var given = List<Answer>()
  spec var latest_on = SpecMap<Date, Text>()
  spec var latest: Text = ""
  for row in db.answers.all().under((@family, activity)) {
    // The list has just the answers that have been passed, and ends with their greatest id.
    invariant every one in given {
      any id: Text { saved_answers.answer(db, @family, activity, id) == one }
    }

    invariant given.is_empty()
      or saved_answers.answer(db, @family, activity, latest) == given.last()
    invariant every id: Text {
      if saved_answers.answer(db, @family, activity, id) is some(one) {
        if _rest.rows_left().has((@family, activity, id)) {
          given.is_empty() or latest <= id
        } else {
          given.has(one) and id <= latest
        }
      }
    }

    // The same goes for each occasion's answers, whose greatest id so far is in `latest_on`.
    invariant every day: Date {
      given.last_where(it => it.day == day) == match latest_on.get(day) {
        some(id) => saved_answers.answer(db, @family, activity, id)
        none => none
      }
    }

    invariant every day: Date {
      if latest_on.get(day) is some(id) {
        saved_answers.answer(db, @family, activity, id)?.day == day
          and id <= latest
          and not given.is_empty()
      }
    }

    invariant every id: Text {
      if saved_answers.answer(db, @family, activity, id)?.day is some(day)
          and not _rest.rows_left().has((@family, activity, id)) {
        latest_on.get(day) is some(last) and id <= last
      }
    }

    given.push(@open(row.value()))
    prove row.key().0 == @family and row.key().1 == activity
    prove given.size == 1 or latest <= row.key().2
    spec latest = row.key().2
    if given.last()?.day is some(day) {
      spec latest_on = latest_on.with_entry(day, latest)
    }

    prove saved_answers.answer(db, @family, activity, latest) == given.last()
  }

  given
}

// Like `answers`, with the ids that their reasons go by.
pub fn Viewer.answers_with_ids(self, db: State, activity: Str) -> List<(Text, Answer)> {
  db.answers.all().under((@family, activity)).to_list().map(((key, row)) => (key.2, @open(row)))
}

// The child's last word on one occasion.
pub fn Viewer.opinion_on(self, db: State, activity: Str, day: Date) -> Opinion? {
  claim every opinion: Opinion {
    (result == opinion) == saved_answers.is_last_word(db, @family, activity, day, opinion)
  }

  rows = db.answers.all_with_key(it => it.occasion, (@family, activity, day)).to_list()

  // The same steps as in `answers`, for a walk through the index.
  prove every (key, _) in rows { key.0 == @family and key.1 == activity }
  prove every i in 0..rows.size {
    saved_answers.answer(db, @family, activity, rows[i].0.2)?.day == day
  }

  prove every i in 0..rows.size { rows[i].0.2 <= rows[rows.size - 1].0.2 }
  prove every id: Text {
    if saved_answers.answer(db, @family, activity, id)?.day == day {
      any i in 0..rows.size { rows[i].0.2 == id }
    }
  }

  (_, last) = try rows.last()
  @open(last).opinion
}

pub fn Viewer.answer_id_on(self, db: State, activity: Str, day: Date) -> Text? {
  db.answers.all_with_key(it => it.occasion, (@family, activity, day)).keys().last()?.2
}

pub fn Viewer.latest_answer_id(self, db: State, activity: Str) -> Text? {
  claim every other: Text {
    if db.answers.row((@family, activity, other)) is not none { result is some(id) and other <= id }
  }

  claim if result is some(id) { db.answers.row((@family, activity, id)) is not none }

  db.answers.all().under((@family, activity)).reversed().limit(1).keys().first()?.2
}

// The last that was pressed for one answer.
pub fn Viewer.reason_for(self, db: State, activity: Str, answer: Str) -> Reason? {
  claim every reason: Reason {
    (result == reason) == saved_answers.is_reason(db, @family, activity, answer, reason)
  }

  newest = db.reasons.all().under((@family, activity, answer)).reversed().limit(1).to_list()
  prove every number: Int {
    if db.reasons.row((@family, activity, answer, number)) is not none {
      newest.size > 0 and number <= newest[0].0.3
    }
  }

  (key, row) = try newest.first()
  reason = copy @open(row).reason
  prove saved_answers.pressed(db, @family, activity, answer, key.3) == reason
  reason
}

// In the order that they were pressed.
pub fn Viewer.reasons(self, db: State, activity: Str, answer: Str) -> List<GivenReason> {
  db.reasons.all().under((@family, activity, answer)).values().map(row => @open(row))
}
