// The screens and the diary's form, as the device's date changes.
import test_tabs { BrowserTab, css }
import time
import server/scenarios { wait }
import ./household { Household }
import ./main { play }

with scenarios

// `at` is in UTC, as the tabs are.
fn wait_until(at: Str) {
  wait((time.parse("2027-{at}Z") else panic("it's a time")) - Clock.now())
}

fn when(tab: BrowserTab) -> Text {
  tab.texts(css("option[value='{tab.value("When")}']")).join("")
}

test "an occasion is saved for the day that the form named, on either side of midnight"
    with test_tabs {
  (opening, name, day) =
    each(("03-02T00:00:15", "Today", "2027-03-02"), ("03-01T23:59:50", "Yesterday", "2027-03-01"))
  play(() => {
    home = Household()
    _ = home.activity("Zoo")
    wait_until("03-01T23:59:45")
    tab = home.parent.open_tab("/family/{home.id}/diary")
    wait_until(opening)
    tab.click("Record an occasion")
    expect when(tab) == "Today"
    wait_until("03-02T00:00:16")
    expect when(tab) == name
    for step in ["So-so", "Save"] { tab.click(step) }
    expect home.diary().map(entry => "{entry.day}") == [day]
  })
}
