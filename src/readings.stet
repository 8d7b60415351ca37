// How an adult's impression compares with the child's answer, and when that amounts to a pattern.
import ../share/impressions { Verdict }
import ../share/opinions { Opinion }
import ./state { SavedImpression }

// An impression that agrees with an answer which was already given may have been copied from it.
pub type Reading = matched | too_rosy | too_gloomy | agreed_afterward

pub table compare(verdict: Verdict, opinion: Opinion, is_late: Bool) -> Reading {
  :went_well  | :not_sure or :no_more | _     => :too_rosy
  :so_so      | :no_more              | _     => :too_rosy
  :so_so      | :again                | _     => :too_gloomy
  :went_badly | :again or :not_sure   | _     => :too_gloomy
  _           | _                     | true  => :agreed_afterward
  _           | _                     | false => :matched
}

// Nobody gets credit for hindsight, and nobody is let off for calling a "no more" a success.
claim every verdict: Verdict {
  every opinion: Opinion { compare(verdict, opinion, true) != :matched }
}

claim every is_late: Bool { compare(:went_well, :no_more, is_late) == :too_rosy }

// For claims. Both lists of cases go from best to worst, and are compared in that order.
pub spec fn is_fair(reading: Reading, saved: SavedImpression, opinion: Opinion) -> Bool {
  gap = Int(opinion) - Int(saved.impression.verdict)
  match reading {
    :too_rosy => gap > 0
    :too_gloomy => gap < 0
    :matched => gap == 0 and not saved.is_late
    :agreed_afterward => gap == 0 and saved.is_late
  }
}

pub fn Reading.is_counted(self) -> Bool { self != :agreed_afterward }

pub type Slant = rosy | gloomy

// The direction in which most of the adults misread one occasion, if they did.
pub fn slant_of(readings: [Reading]) -> Slant? {
  // Those who were off in that direction outnumber all the others who are counted.
  spec matched = readings.count(it => it == :matched)
  spec rosy = readings.count(it => it == :too_rosy)
  spec gloomy = readings.count(it => it == :too_gloomy)
  claim (result == :rosy) == (rosy > matched + gloomy)
  claim (result == :gloomy) == (gloomy > matched + rosy)

  proof counted_add_up(readings)
  counted = readings.count(it => it.is_counted())
  if readings.count(it => it == :too_rosy) * 2 > counted { return :rosy }
  if readings.count(it => it == :too_gloomy) * 2 > counted { return :gloomy }
  none
}

proof fn counted_add_up(all: [Reading]) {
  claim all.count(it => it.is_counted())
    == all.count(it => it == :matched)
      + all.count(it => it == :too_rosy)
      + all.count(it => it == :too_gloomy)

  if all.size > 0 { counted_add_up(all[1..]) }
}

// An adult who agrees afterward can't outvote those who got it wrong at the time.
pub proof fn hindsight_hides_nothing(all: [Reading], without: [Reading]) {
  require without == all.filter(it => it != :agreed_afterward)
  claim slant_of(all) == slant_of(without)
}

// How many of an activity's latest occasions are looked at, so that a lesson learned drops out.
pub const window = 5

pub data Pattern { slant: Slant, times: Size, keeps_happening: Bool }

// At least two were misread in one direction, and the other occasions don't outnumber those.
pub spec fn keep_misreading(slants: [Slant?]) -> Bool {
  any slant: Slant {
    slants.count(it => it == slant) >= max(2, slants.count(it => it != slant))
  }
}

// Takes the slant of each occasion in the window. A tie goes to rosy, since that's the mistake that
// has a child taken back to something they dislike.
pub fn pattern_in(slants: [Slant?]) -> Pattern? {
  claim (result is none) == slants.all(it => it is none)
  claim (result?.keeps_happening == true) == keep_misreading(slants)
  claim if result is some(found) {
    found.times == slants.count(it => it == found.slant)
      and every other: Slant { slants.count(it => it == other) <= found.times }
  }

  (rosy, gloomy) = (slants.count(it => it == :rosy), slants.count(it => it == :gloomy))
  times = max(rosy, gloomy)
  if times == 0 { return none }
  slant: Slant = if rosy >= gloomy { :rosy } else { :gloomy }
  Pattern { slant, times, keeps_happening: times >= 2 and times * 2 >= slants.size }
}
