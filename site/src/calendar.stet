// Days as this device's calendar has them.
import locale
import tab
import time { Date }
import ../../share/days

pub var today = local_today()

pub fn local_today() -> Date { locale.local_date(Clock.now()) else time.date(Clock.now()) }

pub fn catch_up() { @today = local_today() }

// A timer stands still while a device sleeps, and not every device says when it wakes. So this
// looks every five seconds, and on each quarter of an hour, one of which is midnight in any zone.
task follow_the_date {
  run while tab.visible

  loop {
    catch_up()
    now = Clock.now()
    await sleep(min(5s, now.round_down(15m) + 15m - now))
  }
}

pub fn day_name(day: Date) -> Text {
  match days.recent(@today).find(day) {
    some(0) => "Today"
    some(1) => "Yesterday"
    some(_) => locale.date(day, :weekday)
    none => locale.date(day, if day.year == @today.year { :month_and_day } else { :medium })
  }
}
