// Where the adults' impressions and the child's answers part ways.
import time { Date }
import server/backend { User }
import ../share/impressions { Impression, Verdict }
import ../share/opinions { Opinion }
import ./access { Viewer }
import ./activities { Card }
import ./readings { Pattern, Reading, Slant }
import ./state { State }

data Guess { adult: Text, impression: Impression, reading: Reading }
data Answered { activity: Text, day: Date, opinion: Opinion, guesses: List<Guess> }

// The occasions that the child answered, oldest first. Every figure in this file starts from these,
// so none includes a question that was skipped or left.
fn answered_occasions(db: State, viewer: Viewer) -> List<Answered> {
  viewer.occasions(db).filter_map(((key, _)) => {
    (_, activity, day) = key
    opinion = try viewer.opinion_on(db, activity, day)
    guesses = viewer.impressions(db, activity, day).map(((adult, saved)) => Guess {
      adult,
      impression: saved.impression,
      reading: readings.compare(saved.impression.verdict, opinion, saved.is_late),
    })

    Answered { activity, day, opinion, guesses }
  })
}

// ## By activity

// `verdicts` has only those that are counted.
pub data Comparison { day: Date, opinion: Opinion, verdicts: List<Verdict>, slant: Slant? }

fn Comparison.new(occasion: Answered) -> Comparison {
  counted = occasion.guesses.filter(guess => guess.reading.is_counted())
  Comparison {
    day: occasion.day,
    opinion: occasion.opinion,
    verdicts: counted.map(guess => guess.impression.verdict),
    slant: readings.slant_of(occasion.guesses.map(guess => guess.reading)),
  }
}

pub data Misreading { activity: Card, pattern: Pattern, recent: List<Comparison> }

fn misreading_of(activity: Card, answered: [Answered]) -> Misreading? {
  own = answered.filter(it => it.activity == activity.id).map(it => Comparison(it))
  comparable = own.filter(it => not it.verdicts.is_empty())
  recent = comparable[max(0, comparable.size - readings.window)..]
  Misreading { activity, pattern: try readings.pattern_in(recent.map(it => it.slant)), recent }
}

// The activities that have been misread lately, the most often first.
export query by_activity(user: User, db: State, family: Text) -> List<Misreading> {
  viewer = access.viewer(db, user, family, :see_record)
  answered = answered_occasions(db, viewer)
  found = activities.cards(db, viewer).filter_map(card => misreading_of(card, answered))
  found.sorted_by(it => (-it.pattern.times, Int(it.pattern.slant)))
}
