// How a Viewer reads the child's answers and reasons, with the proofs that those are the ones that
// saved_answers.stet describes. An answer always comes with its id, which its reasons go by.
part of access

// In the order that they were given. Reading an id takes longer than reading its answer, so
// `has_answer` and `last_words`, which run for every activity and need none, don't use this.
pub fn Viewer.answers(self, db: State, activity: Str) -> List<(Text, Answer)> {
  claim every id: Text {
    every one: Answer {
      result.has((id, one)) == (saved_answers.answer(db, @family, activity, id) == one)
    }
  }

  db.answers.all().under((@family, activity)).to_list().map(((key, row)) => (key.2, @open(row)))
}

pub fn Viewer.latest_answer(self, db: State, activity: Str) -> (Text, Answer)? {
  claim every other: Text {
    if db.answers.row((@family, activity, other)) is not none {
      result is some((id, _)) and other <= id
    }
  }

  claim if result is some((id, one)) { saved_answers.answer(db, @family, activity, id) == one }
  claim every opinion: Opinion {
    (result?.1.opinion == opinion) == saved_answers.is_latest(db, @family, activity, opinion)
  }

  newest = db.answers.all().under((@family, activity)).reversed().limit(1).to_list()
  (key, row) = try newest.first()
  (key.2, @open(row))
}

// The last answer about one occasion.
pub fn Viewer.last_word_on(self, db: State, activity: Str, day: Date) -> (Text, Answer)? {
  claim every opinion: Opinion {
    (result?.1.opinion == opinion)
      == saved_answers.is_last_word(db, @family, activity, day, opinion)
  }

  rows = db.answers.all_with_key(it => it.occasion, (@family, activity, day)).to_list()

  // The rows are just that occasion's answers, and the last has the greatest id.
  prove every (key, _) in rows { key.0 == @family and key.1 == activity }
  prove every i in 0..rows.size {
    saved_answers.answer(db, @family, activity, rows[i].0.2)?.day == day
  }

  prove every i in 0..rows.size { rows[i].0.2 <= rows[rows.size - 1].0.2 }
  prove every id: Text {
    if saved_answers.answer(db, @family, activity, id)?.day == day {
      any i in 0..rows.size { rows[i].0.2 == id }
    }
  }

  (key, last) = try rows.last()
  (key.2, @open(last))
}

// The opinion in the last answer about each occasion.
pub fn Viewer.last_words(self, db: State, activity: Str) -> Map<Date, Opinion> {
  claim every day: Date {
    every opinion: Opinion {
      (result.get(day) == opinion)
        == saved_answers.is_last_word(db, @family, activity, day, opinion)
    }
  }

  var by_day = Map<Date, Opinion>()
  spec var latest_on = SpecMap<Date, Text>()
  for row in db.answers.all().under((@family, activity)) {
    // `latest_on` has the id of the answer that each day's opinion came from.
    invariant every day: Date {
      match latest_on.get(day) {
        some(id) => saved_answers.answer(db, @family, activity, id)?.day == day
          and saved_answers.answer(db, @family, activity, id)?.opinion == by_day.get(day)
        none => by_day.get(day) is none
      }
    }

    // That's the greatest of the day's ids that have been passed, and the rest come after it.
    invariant every id: Text {
      if saved_answers.answer(db, @family, activity, id)?.day is some(day) {
        if _rest.rows_left().has((@family, activity, id)) {
          if latest_on.get(day) is some(last) { last <= id }
        } else {
          latest_on.get(day) is some(last) and id <= last
        }
      }
    }

    answer = @open(row.value())
    prove row.key().0 == @family and row.key().1 == activity
    prove saved_answers.answer(db, @family, activity, row.key().2) == answer
    if answer.day is some(day) {
      by_day[day] = answer.opinion
      spec latest_on = latest_on.with_entry(day, row.key().2)
    }
  }

  by_day
}

pub fn Viewer.has_answer(
  self,
  db: State,
  activity: Str,
  is_wanted: pure fn(Answer) -> Bool,
) -> Bool {
  claim result == any id: Text {
    saved_answers.answer(db, @family, activity, id) is some(one) and is_wanted(one)
  }

  for row in db.answers.all().under((@family, activity)) {
    invariant every id: Text {
      if saved_answers.answer(db, @family, activity, id) is some(one) {
        _rest.rows_left().has((@family, activity, id)) or not is_wanted(one)
      }
    }

    answer = @open(row.value())
    prove row.key().0 == @family and row.key().1 == activity
    prove saved_answers.answer(db, @family, activity, row.key().2) == answer
    if is_wanted(answer) { return true }
  }

  false
}

// The last that was pressed for one answer.
pub fn Viewer.reason_for(self, db: State, activity: Str, answer: Str) -> Reason? {
  claim every reason: Reason {
    (result == reason) == saved_answers.is_reason(db, @family, activity, answer, reason)
  }

  newest = db.reasons.all().under((@family, activity, answer)).reversed().limit(1).to_list()
  prove every number: Int {
    if db.reasons.row((@family, activity, answer, number)) is not none {
      newest.size > 0 and number <= newest[0].0.3
    }
  }

  (key, row) = try newest.first()
  reason = copy @open(row).reason
  prove saved_answers.pressed(db, @family, activity, answer, key.3) == reason
  reason
}

// In the order that they were pressed.
pub fn Viewer.reasons(self, db: State, activity: Str, answer: Str) -> List<GivenReason> {
  db.reasons.all().under((@family, activity, answer)).values().map(row => @open(row))
}
