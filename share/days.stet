// Which days are recent enough to record an occasion for, and to ask the child about.
import time { Date }

const days_back = 6

// Today first.
pub fn recent(today: Date) -> List<Date> {
  (today.plus_days(-days_back) else today).through(today).reversed()
}

// The server doesn't know a family's time zone, so a day counts if it's recent in any. The zones
// run from 12 hours behind UTC to 14 ahead.
pub fn is_recent(day: Date, now: Moment) -> Bool {
  time.date(now - 12h - 24h * days_back) <= day <= time.date(now + 14h)
}

// Whether a day had begun by then, in any zone.
pub fn has_begun(day: Date, now: Moment) -> Bool { day <= time.date(now + 14h) }

// The date where a device is. Its clock may be wrong, so what it says is kept to the dates that it
// is somewhere. If it didn't say, this is the latest of those.
pub fn local_date(device_date: Date?, now: Moment) -> Date {
  // A device whose date is right is believed, wherever it is.
  claim if device_date is some(today) and time.date(now - 12h) <= today <= time.date(now + 14h) {
    result == today
  }

  (earliest, latest) = (time.date(now - 12h), time.date(now + 14h))
  said = device_date else latest
  if said < earliest { earliest } else if said > latest { latest } else { said }
}

test "the server takes each day that a page offers, in any zone" {
  now = Moment.epoch() + 500_000h + 1h * each(0..24)
  offered = recent(time.date(now + 1h * each(-12, 0, 14)))
  expect offered.size == 7 and offered.all(day => is_recent(day, now))
}

test "a device's date is believed in any zone, but not beyond them" {
  now = Moment.epoch() + 500_000h + 1h * each(0..24)
  (today, east) = (time.date(now + 1h * each(-12, 0, 14)), time.date(now + 14h))
  expect local_date(today, now) == today
  expect local_date(time.date(Moment.epoch()), now) == time.date(now - 12h)
  expect local_date(time.date(now + 9_000h), now) == east and local_date(none, now) == east
}

test "a date is corrected the same way all through an hour" {
  now = Moment.epoch() + 500_000h + 1h * each(0..24) + 3_599s
  said = time.date(now + each(-48h, 48h))
  expect local_date(said, now.round_down(1h)) == local_date(said, now)
}
