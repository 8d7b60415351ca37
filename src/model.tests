// A slow, plain version of one family's record, written from NOTES.md. It shares the server's types
// but none of its code. model_runs.tests compares the two.
import time { Date }
import ../share/impressions { Impression, Sign }
import ../share/opinions { Opinion, Tally }
import ./activities { Card }
import ./diary { Reply }
import ./favorites { Lists, Standing }
import ./misreadings { AdultScore, Breakdown, Comparison, Misreading, SignMeaning }
import ./old_favorites { Candidate }
import ./questions { Question, Unanswered }
import ./readings { Pattern, Reading, Slant }
import ./reasons { ReasonCard }
import ./why { ActivityCount, ReasonCount }

pub data Thought { adult: Text, impression: Impression, is_late: Bool }

pub data Outing { activity: Card, day: Date, recorded_by: Text, thoughts: List<Thought> = [] }

// `today` is the family's own date, and `shown` is the day that was on the screen.
pub data Press {
  id: Text,
  activity: Card,
  day: Date?,
  opinion: Opinion,
  at: Moment,
  today: Date,
  shown: Date?,
  reasons: List<ReasonCard> = [],
}

// The adults and activities are in the order of their names, and the rest in the order it was
// saved.
pub data Model {
  adults: List<Text>,
  activities: List<Card>,
  utc_offset: Duration,
  outings: List<Outing> = [],
  presses: List<Press> = [],
  skips: List<(Card, Date)> = [],
  warnings: List<(Press, ReasonCard, Moment)> = [],  // Ann's
}

// How many days ago that was, in each of the world's time zones.
fn ages(day: Date, now: Moment) -> List<Int> {
  List.filled_by(27, zone => time.date(now + 1h * (zone - 12)).day_number() - day.day_number())
}

fn is_recent(day: Date, now: Moment) -> Bool { ages(day, now).any(age => 0 <= age <= 6) }

pub fn Model.today(self, now: Moment) -> Date { time.date(now + @utc_offset) }

pub fn Model.find(self, activity: Card, day: Date) -> Int? {
  @outings.find_where(it => it.day == day and it.activity == activity)
}

fn Model.last_press(self, outing: Outing) -> Press? {
  @presses.last_where(it => it.day == outing.day and it.activity == outing.activity)
}

fn Model.last_word(self, outing: Outing) -> Opinion? { @last_press(outing)?.opinion }

pub fn Model.reason(self, outing: Outing) -> ReasonCard? {
  (try @last_press(outing)).reasons.last()
}

// ## Changes
// One that can be refused returns whether it was accepted.

pub fn Model.record(
  edit self,
  adult: Str,
  activity: Card,
  day: Date,
  noted: Impression?,
  now: Moment,
) -> Bool {
  if @find(activity, day) is none and is_recent(day, now) {
    @outings.push(Outing { activity, day, recorded_by: adult })
  }

  at = @find(activity, day) else return false
  impression = noted else return true
  if @outings[at].thoughts.any(it => it.adult == adult) { return false }
  is_late = @last_word(@outings[at]) is not none
  @outings[at].thoughts.push(Thought { adult, impression, is_late })
  true
}

pub fn Model.change(edit self, adult: Str, activity: Card, day: Date, to: Impression) -> Bool {
  at = @find(activity, day) else return false
  own = @outings[at].thoughts.find_where(it => it.adult == adult) else return false
  if @last_word(@outings[at]) is not none { return false }
  @outings[at].thoughts[own].impression = to
  true
}

// Ann is the only parent.
pub fn Model.remove(edit self, adult: Str, activity: Card, day: Date) -> Bool {
  at = @find(activity, day) else return false
  involved = [@outings[at].recorded_by] + @outings[at].thoughts.map(it => it.adult)
  if adult != "Ann" and involved.any(it => it != adult) { return false }
  if @last_word(@outings[at]) is not none { return false }
  @outings.remove(at)
  true
}

// `id` is the server's, which should be an old one just if the press is a repeat.
pub fn Model.answer(edit self, id: Str, question: Question, opinion: Opinion, now: Moment) {
  activity = question.activity
  day = @outings.first_where(it => it.day == question.day and it.activity == activity)?.day
  has_come = question.day is some(asked) and ages(asked, now).any(age => age >= 0)
  shown = if has_come { question.day } else { none }
  press = Press { id, activity, day, opinion, at: now, today: @today(now), shown }
  if @presses.last_where(it => it.activity == activity) is some(last) {
    if Press { ..last, id, at: now, reasons: [] } == press and now < last.at + 1h {
      expect id == last.id
      return
    }
  }

  expect @presses.all(it => it.id != id)
  @presses.push(press)
}

pub fn Model.give(edit self, position: Int, reason: ReasonCard, now: Moment) {
  if @presses[position].reasons.last() == reason { return }
  @presses[position].reasons.push(reason)
  press = copy @presses[position]
  if reason.words is "It hurt" | "Scary"
      and not @warnings.any(it => it.0.id == press.id and it.1 == reason) {
    @warnings.push((press, reason, now))
  }
}

pub fn Model.skip(edit self, activity: Card, day: Date, now: Moment) {
  if @find(activity, day) is not none or is_recent(day, now) { @skips.push((activity, day)) }
}

fn Model.is_skipped(self, outing: Outing) -> Bool { @skips.has((outing.activity, outing.day)) }

// ## The questions and the diary

pub fn Model.oldest_first(self) -> List<Outing> { @outings.sorted_by(it => it.day) }

fn Model.is_asked(self, outing: Outing, now: Moment) -> Bool {
  if not is_recent(outing.day, now) { return false }
  for press in @presses {
    if press.activity != outing.activity { continue }
    if press.day is some(about) {
      if about >= outing.day { return false }
    } else if press.opinion == :no_more {
      if outing.day < press.today { return false }
      if press.shown is some(shown) and outing.day <= shown { return false }
    }
  }

  true
}

pub fn Model.unanswered(self, now: Moment) -> Unanswered {
  var found = Unanswered {}
  for outing in @oldest_first().filter(it => @is_asked(it, now)) {
    question = Question { activity: outing.activity, day: outing.day }
    if @is_skipped(outing) { found.skipped.push(question) } else { found.waiting.push(question) }
  }

  found
}

pub fn Model.reply(self, outing: Outing, now: Moment) -> Reply {
  if @last_word(outing) is some(opinion) { return :answered(opinion) }
  if @is_skipped(outing) {
    :skipped
  } else if @is_asked(outing, now) {
    :waiting
  } else {
    :unanswered
  }
}

// ## The favorites

fn Model.tally(self, outings: [Outing]) -> Tally {
  words = outings.map(it => @last_word(it))
  Tally {
    again: words.count(it => it == :again),
    not_sure: words.count(it => it == :not_sure),
    no_more: words.count(it => it == :no_more),
  }
}

pub fn Model.lists(self) -> Lists {
  all = @activities.map(activity => {
    last = @presses.last_where(it => it.activity == activity)
    tally = @tally(@outings.filter(it => it.activity == activity))
    reason = if last is some(press) { press.reasons.last() } else { none }
    Standing { activity, latest: last?.opinion, latest_at: last?.at, reason, tally }
  })

  Lists {
    favorites: all.filter(it => it.latest == :again).sorted_by(it => -it.tally.again),
    not_sure: all.filter(it => it.latest == :not_sure),
    no_more: all.filter(it => it.latest == :no_more),
    unanswered: all.filter(it => it.latest is none),
  }
}

// The activities that would be old favorites if they were left long enough, with the best first.
pub fn Model.old_favorites(self) -> List<Candidate> {
  var found = List<Candidate>()
  for activity in @activities {
    own = @oldest_first().filter(it => it.activity == activity)
    agains = own.count(it => @last_word(it) == :again)
    press = @presses.last_where(it => it.activity == activity) else continue
    if agains < 2 or press.opinion == :no_more { continue }
    (last_done, reason) = (own[own.size - 1].day, press.reasons.last())
    ahead =
      found.count(it => it.agains > agains or (it.agains == agains and it.last_done <= last_done))
    found.insert(ahead, Candidate { activity, agains, last_done, latest: press.opinion, reason })
  }

  found
}

// ## The misreadings

pub fn Model.reading(self, outing: Outing, thought: Thought) -> Reading? {
  gap = Int(try @last_word(outing)) - Int(thought.impression.verdict)
  if gap > 0 { return :too_rosy }
  if gap < 0 { return :too_gloomy }
  if thought.is_late { :agreed_afterward } else { :matched }
}

fn Model.comparison(self, outing: Outing) -> Comparison? {
  opinion = try @last_word(outing)
  counted = outing.thoughts.filter(it => @reading(outing, it) != :agreed_afterward)
  if counted.is_empty() { return none }
  var slant: Slant? = none
  if counted.count(it => @reading(outing, it) == :too_rosy) > counted.size / 2 { slant = :rosy }
  if counted.count(it => @reading(outing, it) == :too_gloomy) > counted.size / 2 { slant = :gloomy }
  verdicts = counted.sorted_by(it => it.adult[..]).map(it => it.impression.verdict)
  Comparison { day: outing.day, opinion, verdicts, slant, reason: @reason(outing) }
}

// "At least two and at least half", spelled out.
table times_needed(compared: Int) -> Int {
  5    => 3
  else => 2
}

pub fn Model.misreadings(self) -> List<Misreading> {
  var found = List<Misreading>()
  for activity in @activities {
    own = @oldest_first().filter(it => it.activity == activity)
    var recent = own.filter_map(it => @comparison(it))
    while recent.size > 5 { recent.remove(0) }
    rosy = recent.count(it => it.slant == :rosy)
    slant: Slant = if recent.count(it => it.slant == :gloomy) > rosy { :gloomy } else { :rosy }
    times = recent.count(it => it.slant == slant)
    pattern = Pattern { slant, times, keeps_happening: times >= times_needed(recent.size) }
    if times > 0 { found.push(Misreading { activity, pattern, recent }) }
  }

  found.sorted_by(it => (-it.pattern.times, it.pattern.slant == :gloomy))
}

fn Model.score(self, adult: Str) -> AdultScore {
  all = @outings.filter_map(outing => {
    @reading(outing, try outing.thoughts.first_where(it => it.adult == adult))
  })

  AdultScore {
    id: adult,
    name: adult,
    matched: all.count(it => it == :matched),
    too_rosy: all.count(it => it == :too_rosy),
    too_gloomy: all.count(it => it == :too_gloomy),
    agreed_afterward: all.count(it => it == :agreed_afterward),
  }
}

pub fn Model.breakdown(self) -> Breakdown {
  answered = @outings.filter(it => @last_word(it) is not none)
  compared = @adults.filter(adult => answered.any(one => one.thoughts.any(it => it.adult == adult)))
  sightings = Sign.all.map(sign => {
    (sign, answered.filter(one => one.thoughts.any(it => it.impression.signs.has(sign))))
  })

  most_seen = sightings.filter(it => it.1.size > 0).sorted_by(it => -it.1.size)
  Breakdown {
    adults: compared.map(adult => @score(adult)),
    signs: most_seen.map(((sign, outings)) => SignMeaning { sign, tally: @tally(outings) }),
  }
}

// ## Why

// A press counts unless a later one was about the same occasion, or both were unasked on one day.
fn Model.counted(self) -> List<Press> {
  var found = List<Press>()
  for i, press in @presses {
    is_replaced = @presses[i + 1..].any(later => {
      later.activity == press.activity
        and later.day == press.day
        and (press.day is not none or later.today == press.today)
    })

    if not is_replaced { found.push(press) }
  }

  found
}

// `all` has every reason that may have been given.
pub fn Model.why(self, all: [ReasonCard]) -> List<ReasonCount> {
  var found = List<ReasonCount>()
  counted = @counted()
  for reason in all.sorted_by(it => it.words.lower_ascii()) {
    given = counted.filter(it => it.reasons.last() == reason)
    if given.is_empty() { continue }
    named = @activities.filter(activity => given.any(it => it.activity == activity))
    in_order = named.sorted_by(activity => -given.count(it => it.activity == activity))
    found.push(ReasonCount {
      reason,
      times: given.size,
      activities: in_order.map(activity => ActivityCount {
        activity,
        tally: Tally {
          again: given.count(it => it.activity == activity and it.opinion == :again),
          not_sure: given.count(it => it.activity == activity and it.opinion == :not_sure),
          no_more: given.count(it => it.activity == activity and it.opinion == :no_more),
        },
      }),
    })
  }

  found.sorted_by(it => -it.times)
}
