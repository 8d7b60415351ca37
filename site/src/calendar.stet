// Days as this device's calendar has them.
import locale
import time { Date }
import ../../share/days

pub var today = local_today()

pub fn local_today() -> Date { locale.local_date(Clock.now()) else time.date(Clock.now()) }

// The child's device may stay open for weeks.
task follow_the_date {
  loop {
    await sleep(1m)
    @today = local_today()
  }
}

pub fn day_name(day: Date) -> Text {
  match days.recent(@today).find(day) {
    some(0) => "Today"
    some(1) => "Yesterday"
    some(_) => locale.date(day, :weekday)
    none => locale.date(day, if day.year == @today.year { :month_and_day } else { :medium })
  }
}
