// The child's favorites, and the other lists that their answers make. Nothing here reads an adult's
// impression or a skip.
import time { Date }
import server/backend { Tx, User }
import ../share/opinions { Opinion, Tally }
import ./access { Viewer }
import ./activities { Card }
import ./questions { Question }
import ./reasons { ReasonCard }
import ./saved_answers
import ./state { State }

// Where an activity stands with the child. `reason` is the latest answer's, and `tally` has their
// last word on each occasion.
pub data Standing {
  activity: Card,
  latest: Opinion?,
  latest_at: Moment?,
  reason: ReasonCard?,
  tally: Tally,
}

pub fn standing(db: State, viewer: Viewer, activity: Card) -> Standing {
  claim result.activity == activity
  claim every opinion: Opinion {
    (result.latest == opinion) == saved_answers.is_latest(db, viewer.family, activity.id, opinion)
  }

  claim (result.tally.again >= 2) == saved_answers.got_again_twice(db, viewer.family, activity.id)

  by_day = viewer.last_words(db, activity.id)
  proof two_agains(by_day)
  latest = viewer.latest_answer(db, activity.id)
  Standing {
    activity,
    latest: latest?.1.opinion,
    latest_at: latest?.1.at,
    reason: reasons.of_answer(db, viewer, activity.id, latest?.0),
    tally: Tally(by_day.values()),
  }
}

// Counting two Agains is the same as finding two days that have one.
proof fn two_agains(by_day: Map<Date, Opinion>) {
  claim (by_day.values().count(it => it == :again) >= 2) == any day: Date {
    any other: Date {
      day != other and by_day.get(day) == :again and by_day.get(other) == :again
    }
  }
}

pub data Lists {
  favorites: List<Standing>,
  not_sure: List<Standing>,
  no_more: List<Standing>,
  unanswered: List<Standing>,
}

fn sort_into_lists(all: [Standing]) -> Lists {
  claim is_permutation(result.favorites, all.filter(it => it.latest == :again))

  // The harm would be to offer the child something that they've refused, or to lose their refusal.
  claim every favorite in result.favorites { favorite.latest != :no_more and all.has(favorite) }
  claim every one in all {
    if one.latest == :no_more { result.no_more.has(one) }
  }

  Lists {
    favorites: all.filter(it => it.latest == :again).sorted_by(it => -it.tally.again),
    not_sure: all.filter(it => it.latest == :not_sure),
    no_more: all.filter(it => it.latest == :no_more),
    unanswered: all.filter(it => it.latest is none),
  }
}

// The favorites are just the family's activities whose latest saved answer is "again".
pub spec fn are_the_favorites(shown: [Standing], db: State, family: Str) -> Bool {
  every id: Text {
    shown.any(it => it.activity.id == id)
      == (db.activities.has((family, id)) and saved_answers.is_latest(db, family, id, :again))
  }
}

// The adults and the child are both sent this.
pub fn lists_for(db: State, viewer: Viewer) -> Lists {
  claim are_the_favorites(result.favorites, db, viewer.family)

  // That goes by ids alone. Each favorite also has its own activity's name and picture.
  claim every favorite in result.favorites {
    db.activities.row((viewer.family, favorite.activity.id)) is some(saved)
      and favorite.activity == Card(favorite.activity.id, saved)
  }

  sort_into_lists(activities.cards(db, viewer).map(card => standing(db, viewer, card)))
}

export query lists(user: User, db: State, family: Text) -> Lists {
  claim if succeeds { are_the_favorites(result.favorites, db, family) }

  // The harm would be to offer the child something that they've refused.
  claim if succeeds {
    every it in result.favorites {
      not saved_answers.is_latest(db, family, it.activity.id, :no_more)
    }
  }

  lists_for(db, access.viewer(db, user, family, :see_record))
}

// From the button to the favorites: once an answer is accepted, its activity is a favorite just if
// that was "again", whatever was saved before. Nothing calls this, and `stet prove` proves it.
pub fn follow_the_button(
  edit db: State,
  edit tx: Tx,
  child: User,
  adult: User,
  question: Question,
  opinion: Opinion,
) -> Bool fails nothing {
  claim result

  family = (copy access.child(db, child).family) catch _ { return true }
  _ = questions.answer(child, edit db, edit tx, question, opinion) catch _ { return true }
  if db.people.get((family, adult.id))?.role is none | some(:child) { return true }
  shown = lists(adult, db, family) catch _ { return false }
  shown.favorites.any(it => it.activity.id == question.activity.id) == (opinion == :again)
}

// `day` is none if nobody had asked. `reasons` is newest first, so it begins with the one that
// counts.
pub data Said { opinion: Opinion, day: Date?, at: Moment, reasons: List<ReasonCard> }

// `answers` is newest first, and includes those that the child went on to change.
pub data History { standing: Standing, answers: List<Said> }

export query history(user: User, db: State, family: Text, activity: Text) -> History {
  viewer = access.viewer(db, user, family, :see_record)
  card = Card(activity, viewer.activity(db, activity))
  answers = viewer.answers(db, activity).map(((id, answer)) => {
    given = viewer.reasons(db, activity, id).map(it => reasons.card(db, viewer, it.reason))
    Said { opinion: answer.opinion, day: answer.day, at: answer.at, reasons: given.reversed() }
  })

  History { standing: standing(db, viewer, card), answers: answers.reversed() }
}
