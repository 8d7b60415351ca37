// Where the adults' impressions and the child's answers part ways.
import fields
import time { Date }
import server/backend { User }
import ../share/impressions { Impression, Sign, Verdict }
import ../share/opinions { Opinion, Tally }
import ./access { Viewer }
import ./activities { Card }
import ./readings { Pattern, Reading, Slant }
import ./reasons { ReasonCard }
import ./saved_answers
import ./state { State }

data Guess { adult: Text, impression: Impression, reading: Reading }
data Answered { activity: Text, day: Date, opinion: Opinion, guesses: List<Guess> }

// The occasions that the child answered, oldest first. Every figure in this file starts from these,
// so none includes a question that was skipped or left.
fn answered_occasions(db: State, viewer: Viewer) -> List<Answered> {
  claim every it in result {
    saved_answers.is_last_word(db, viewer.family, it.activity, it.day, it.opinion)
  }

  claim every it in result {
    every guess in it.guesses {
      any (adult, saved) in viewer.impressions(db, it.activity, it.day) {
        adult == guess.adult and readings.is_fair(guess.reading, saved, it.opinion)
      }
    }
  }

  viewer.occasions(db).filter_map(((key, _)) => {
    (_, activity, day) = key
    opinion = try viewer.last_word_on(db, activity, day)?.1.opinion
    guesses = viewer.impressions(db, activity, day).map(((adult, saved)) => Guess {
      adult,
      impression: saved.impression,
      reading: readings.compare(saved.impression.verdict, opinion, saved.is_late),
    })

    Answered { activity, day, opinion, guesses }
  })
}

// ## By activity

// `verdicts` has only those that are counted.
pub data Comparison {
  day: Date,
  opinion: Opinion,
  verdicts: List<Verdict>,
  slant: Slant?,
  reason: ReasonCard? = none,
}

fn Comparison.new(occasion: Answered) -> Comparison {
  counted = occasion.guesses.filter(guess => guess.reading.is_counted())
  Comparison {
    day: occasion.day,
    opinion: occasion.opinion,
    verdicts: counted.map(guess => guess.impression.verdict),
    slant: readings.slant_of(occasion.guesses.map(guess => guess.reading)),
  }
}

pub data Misreading { activity: Card, pattern: Pattern, recent: List<Comparison> }

// By activity. An occasion can be compared if it has an impression that's counted.
fn comparable_occasions(answered: [Answered]) -> Map<Text, List<Comparison>> {
  var found = Map<Text, List<Comparison>>()
  for occasion in answered {
    comparison = Comparison(occasion)
    if comparison.verdicts.is_empty() { continue }
    found.get_or_insert(occasion.activity, []).push(comparison)
  }

  found
}

fn misreading_of(activity: Card, comparable: [Comparison]) -> Misreading? {
  // This five is from NOTES.md, so that a change to `readings.window` is noticed.
  spec latest = if comparable.size > 5 { comparable[comparable.size - 5..] } else { comparable }
  claim (result is none) == latest.all(it => it.slant is none)
  claim if result is some(found) {
    found.recent == latest
      and found.pattern.keeps_happening == readings.keep_misreading(latest.map(it => it.slant))
  }

  recent = comparable[max(0, comparable.size - readings.window)..]
  Misreading { activity, pattern: try readings.pattern_in(recent.map(it => it.slant)), recent }
}

// The activities that have been misread lately, the most often first.
pub fn misread_lately(db: State, viewer: Viewer) -> List<Misreading> {
  comparable = comparable_occasions(answered_occasions(db, viewer))
  found = activities.cards(db, viewer)
    .filter_map(card => misreading_of(card, try comparable.get(card.id)))
  found.sorted_by(it => (-it.pattern.times, Int(it.pattern.slant)))
}

// Reasons decide nothing here, so they're only fetched for the occasions that are shown.
export query by_activity(user: User, db: State, family: Text) -> List<Misreading> {
  claim if succeeds {
    result.map(it => (it.activity, it.pattern))
      == misread_lately(db, access.viewer(db, user, family, :see_record))
        .map(it => (it.activity, it.pattern))
  }

  viewer = access.viewer(db, user, family, :see_record)
  misread_lately(db, viewer).map(found => Misreading {
    ..found,
    recent: found.recent.map(it => Comparison {
      ..it,
      reason: reasons.of_occasion(db, viewer, found.activity.id, it.day),
    }),
  })
}

// ## By adult and by sign

pub data AdultScore {
  id: Text,
  name: Text,
  matched: Size,
  too_rosy: Size,
  too_gloomy: Size,
  agreed_afterward: Size,
}

pub AdultScore is fields.Fields

// These are in the order of their names, since it isn't a contest.
fn adult_scores(db: State, answered: [Answered]) -> List<AdultScore> {
  var by_adult = Map<Text, List<Reading>>()
  for occasion in answered {
    for guess in occasion.guesses { by_adult.get_or_insert(guess.adult, []).push(guess.reading) }
  }

  scores = by_adult.map((id, all) => AdultScore {
    id,
    name: db.name_of(id),
    matched: all.count(it => it == :matched),
    too_rosy: all.count(it => it == :too_rosy),
    too_gloomy: all.count(it => it == :too_gloomy),
    agreed_afterward: all.count(it => it == :agreed_afterward),
  })

  scores.sorted_by(score => score.name[..])
}

// What the child answered on the occasions when any adult saw a sign.
pub data SignMeaning { sign: Sign, tally: Tally }

fn sign_meanings(answered: [Answered]) -> List<SignMeaning> {
  meanings = Sign.all.map(sign => {
    seen = answered.filter(it => it.guesses.any(guess => guess.impression.signs.has(sign)))
    SignMeaning { sign, tally: Tally(seen.map(it => it.opinion)) }
  })

  meanings.filter(it => it.tally.total() > 0).sorted_by(it => -it.tally.total())
}

pub data Breakdown { adults: List<AdultScore>, signs: List<SignMeaning> }

export query breakdown(user: User, db: State, family: Text) -> Breakdown {
  answered = answered_occasions(db, access.viewer(db, user, family, :see_record))
  Breakdown { adults: adult_scores(db, answered), signs: sign_meanings(answered) }
}
