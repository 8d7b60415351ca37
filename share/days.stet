// Which days are recent enough to record an occasion for, and to ask the child about.
import time { Date }

const days_back = 6

// Today first.
pub fn recent(today: Date) -> List<Date> {
  (today.plus_days(-days_back) else today).through(today).reversed()
}

// The server doesn't know a family's time zone, so a day counts if it's recent in any. The zones
// run from 12 hours behind UTC to 14 ahead.
pub fn is_recent(day: Date, now: Moment) -> Bool {
  time.date(now - 12h - 24h * days_back) <= day <= time.date(now + 14h)
}

// Whether a day had ended by then, in any zone.
pub fn had_ended(day: Date, moment: Moment) -> Bool { day < time.date(moment + 14h) }

test "the server takes each day that a page offers, in any zone" {
  now = Moment.epoch() + 500_000h + 1h * each(0..24)
  offered = recent(time.date(now + 1h * each(-12, 0, 14)))
  expect offered.size == 7 and offered.all(day => is_recent(day, now))
}

test "a family's yesterday has ended, in any zone" {
  now = Moment.epoch() + 500_000h + 1h * each(0..24)
  expect had_ended(time.date(now + 1h * each(-12, 0, 14) - 24h), now)
}

// Further west, the last hours of the day overlap with the day after tomorrow in the far east.
test "a family's tomorrow hasn't ended, from Hawaii eastward" {
  now = Moment.epoch() + 500_000h + 1h * each(0..24)
  expect not had_ended(time.date(now + 1h * each(-10, 0, 14) + 24h), now)
}
