// The screens and the diary's form, as the device's date changes.
import random
import test_tabs { BrowserTab, css }
import time { Date }
import server/scenarios { move_clock, wait }
import ../share/days
import ./household { Household, days_ago }
import ./main { play }

with scenarios

// `at` is in UTC, as the tabs are.
fn wait_until(at: Str) {
  wait((time.parse("2027-{at}Z") else panic("it's a time")) - Clock.now())
}

fn when(tab: BrowserTab) -> Text {
  tab.texts(css("option[value='{tab.value("When")}']")).join("")
}

test "an occasion is saved for the day that the form named, on either side of midnight"
    with test_tabs {
  set_time_limit(120s)
  (opening, name, day) =
    each(("03-02T00:00:15", "Today", "2027-03-02"), ("03-01T23:59:50", "Yesterday", "2027-03-01"))
  play(() => {
    home = Household()
    _ = home.activity("Zoo")
    wait_until("03-01T23:59:45")
    tab = home.parent.open_tab("/family/{home.id}/diary")
    wait_until(opening)
    tab.click("Record an occasion")
    expect when(tab) == "Today"
    wait_until("03-02T00:00:16")
    expect when(tab) == name
    for step in ["So-so", "Save"] { tab.click(step) }
    expect home.diary().map(entry => "{entry.day}") == [day]
  })
}

// ## Any change of date

// Whether that's what the day is called now.
fn is_name_of(name: Str, day: Date) -> Bool {
  (name == "Today") == (day == days_ago(0))
    and (name == "Yesterday") == (day == days_ago(1))
    and not name.is_empty()
}

type Change = midnight | waking | waking_unannounced

// Each leaves the tab just after the change.
fn change_the_date(tab: BrowserTab, change: Change, edit rng: random.Rng) {
  if change == :midnight {
    midnight = Clock.now().round_down(24h) + 24h
    move_clock(midnight - Clock.now() - 1ms * (2_000 + rng.below(90_000)))
    wait(midnight - Clock.now() + 50ms)
    return
  }

  if change == :waking { tab.hide() }
  move_clock(24h)
  if change == :waking { tab.show() }
}

type Seed = Int where 0 <= it <= 19

test "however the date changes, the screen follows, and the form saves the day that it names" (
  seed: Seed,
) with test_tabs {
  set_time_limit(120s)
  play(() => {
    home = Household()
    zoo = home.activity("Zoo")
    home.parent.send(home.recording(home.activity("Park"), 0, :went_well))
    (park_day, tab) = (days_ago(0), home.parent.open_tab("/family/{home.id}/diary"))
    var rng = random.new(seed)
    wait(1ms * rng.below(60_000))

    // A device that wakes with no event has five seconds to notice, but the form doesn't wait for
    // that.
    before = Change.all[rng.below(3)]
    change_the_date(tab, before, edit rng)
    if before != :waking_unannounced { expect tab.texts(css(".subject small")) == ["Yesterday"] }
    tab.click("Record an occasion")
    expect when(tab) == "Today" and tab.value("When") == "{days_ago(0)}"

    chosen = days_ago([0, 0, 1, 6][rng.below(4)])
    if chosen != days_ago(0) { tab.type("When", "{chosen}") }
    if rng.below(2) == 0 { tab.type("Activity", "Zoo") }
    if rng.below(4) > 0 {
      change = Change.all[rng.below(3)]
      change_the_date(tab, change, edit rng)
      if change == :waking_unannounced { wait(5s) }
    }

    expect tab.value("When") == "{chosen}" and is_name_of(when(tab), chosen)
    expect is_name_of(tab.texts(css(".subject small"))[0], park_day)
    tab.type("Activity", "Zoo")
    for step in ["So-so", "Save"] { tab.click(step) }

    // A day that has become too long ago is refused, and no other is saved in its place.
    saved = home.diary().filter(entry => entry.activity == zoo).map(entry => entry.day)
    expect saved == if days.is_recent(chosen, Clock.now()) { [chosen] } else { [] }
    expect saved.is_empty() == tab.is_visible("Choose today or one of the six days before.")
  })
}
