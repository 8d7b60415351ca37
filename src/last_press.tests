// What the child is told about saving, which is only ever about their last press.
import test_tabs { BrowserTab, css }
import server/scenarios { wait }
import ./household { Household }
import ./main { play }
import ./outages { notice }
import ./questions { press, status }
import ./reasons { history }

with scenarios

// All that the screen says about saving, in the notices and the footer.
fn messages(tablet: BrowserTab) -> List<Text> {
  (tablet.texts(css(notice)) + [status(tablet)]).filter(it => it is not ("" | "No connection."))
}

fn open_picture(tablet: BrowserTab, name: Str) {
  wait(1s)
  tablet.click(css(".shelf b", text: name))
  wait(1s)
}

test "yesterday's That saved isn't left beside a No more that didn't" with test_tabs {
  set_time_limit(120s)
  play(() => {
    home = Household()
    park = home.activity("Park")
    home.parent.send(home.recording(park, 0, :went_well))
    tablet = home.child().open_tab("/me")
    open_picture(tablet, "Park")
    tablet.set_network(:lost_reply(1))
    tablet.click("Again")
    tablet.set_network(:offline)
    tablet.click("Home")
    wait(1m)
    tablet.set_network(:ok)
    wait(24h)
    expect messages(tablet) == ["That saved."]

    open_picture(tablet, "Park")
    tablet.set_network(:offline)
    tablet.click("No more")
    wait(1m)
    tablet.set_network(:ok)
    wait(1m)
    expect messages(tablet) == ["That didn't save. Press “No more”."]
    tablet.click("Home")
    expect messages(tablet) == ["An earlier press didn't save."]
    expect history(home, park) == ["Again"]
  })
}

test "an answer that saves has no other message beside it" with test_tabs {
  set_time_limit(120s)
  play(() => {
    home = Household()
    _ = home.activity("Park")
    tablet = home.child().open_tab("/me")
    open_picture(tablet, "Park")
    tablet.set_network(:offline)
    for step in ["Again", "Home"] { tablet.click(step) }
    wait(1m)
    expect messages(tablet) == ["An earlier press didn't save."]

    tablet.set_network(:ok)
    if each(false, true) {
      tablet.set_storage_full(true)
      press(tablet, "Voice")
      expect messages(tablet) == ["An earlier press didn't save."]
    }

    open_picture(tablet, "Park")
    tablet.click("No more")
    for time in [0s, 2m] {
      wait(time)
      expect messages(tablet) == ["You said: No more"]
    }
  })
}
