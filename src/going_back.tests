// Where Back, Forward and reloading take the child.
import calls { Seen }
import test_tabs { BrowserTab, css }
import server/scenarios { wait }
import ./household { Household }
import ./main { play }
import ./questions { press, status }
import ./diary

with scenarios

pub fn is_at_first_screen(tablet: BrowserTab) -> Bool {
  tablet.address() == "/me" and tablet.texts(css("h1")) == ["Hello, Mia"]
}

fn picture(name: Str) -> Text { css("section:not(.skipped) .shelf b", text: name) }

test "Back doesn't ask about a day that a No more has closed" with test_tabs {
  play(() => {
    home = Household()
    zoo = home.activity("Zoo")
    home.parent.send(home.recording(zoo, 1, :went_well))
    tablet = home.child().open_tab("/me")
    for step in [css(".start"), "Skip", css(".skipped a"), "Home"] { press(tablet, step) }
    home.parent.send(home.recording(zoo, 0, :went_well))
    wait(5s)
    for step in [css(".start"), "No more", "Done"] { press(tablet, step) }
    for _ in 0..2 { tablet.back() }
    expect is_at_first_screen(tablet) and tablet.texts(css(".no_more b")) == ["Zoo"]

    for step in [picture("Zoo"), "Again", "Done"] { press(tablet, step) }
    expect tablet.texts(css(".again b")) == ["Zoo"]
  })
}

test "Back doesn't ask what has been answered, but does ask what's still waiting" with test_tabs {
  play(() => {
    home = Household()
    for name in ["Zoo", "Park"] {
      home.parent.send(home.recording(home.activity(name), 0, :went_well))
    }

    tablet = home.child().open_tab("/me")
    for step in [picture("Zoo"), "No more", "Say why", "It hurt", "Home"] { press(tablet, step) }
    tablet.back()
    expect is_at_first_screen(tablet)

    for step in [picture("Park"), "Home"] { press(tablet, step) }
    tablet.back()
    expect tablet.texts(css(".day, h1")) == ["Today", "Park"]
    home.parent.send(Server.diary.remove(home.id, Seen.of(home.diary()[0])))
    expect home.diary().map(it => it.activity.name) == ["Zoo"]
    wait(5s)
    for label in ["Again", "Not sure"] {
      press(tablet, label)
      expect status(tablet) == "You said: {label}"
    }
  })
}
