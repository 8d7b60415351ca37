// The child answers through the page. questions.tests has the server's side.
import test_tabs { css }
import server/scenarios { wait }
import ../share/opinions { Opinion }
import ../site/src/voice { Voice }
import ./household { Household }
import ./main { play }
import ./screens { SilentVoice, first_question, open_picture, picture, press }

with scenarios

test "the child answers one question, changes their mind, and skips the next" with test_tabs {
  play(() => {
    home = Household()
    tablet = first_question(home)
    expect tablet.texts(css("h1, .day, .answer"))
      == ["Yesterday", "Park", "Again", "Not sure", "No more"]
    tablet.click("Again")
    tablet.click("No more")
    expect tablet.is_visible("You said: No more")
    expect tablet.texts(css("[aria-pressed=true]")) == ["No more"]
    tablet.click("Next")
    wait(1s)
    expect tablet.texts(css("h1")) == ["Pizza"] and tablet.count(css("[aria-pressed=true]")) == 0
    tablet.click("Skip")
    expect tablet.count(css(".start")) == 0 and tablet.texts(css(".skipped b")) == ["Pizza"]

    ann = home.parent.open_tab("/family/{home.id}/diary")
    expect ann.texts(css(".reply")) == ["Skipped, which isn't an opinion", "No more"]
    expect not ann.is_visible("Remove Park, Yesterday")
    expect not ann.is_visible("Change your impression of Park, Yesterday")
  })
}

test "each button saves the opinion that's written on it" with test_tabs {
  (label, opinion) =
    each(("Again", Opinion.again), ("Not sure", Opinion.not_sure), ("No more", Opinion.no_more))
  play(() => {
    home = Household()
    first_question(home).click(label)
    expect home.diary().map(entry => entry.reply) == [:waiting, :answered(opinion)]
  })
}

test "pressing an activity's picture answers the question that's waiting about it" with test_tabs {
  play(() => {
    home = Household()
    tablet = first_question(home)
    tablet.click("Home")
    open_picture(tablet, "Pizza")
    tablet.click("Not sure")
    expect home.diary().map(entry => entry.reply) == [:answered(:not_sure), :waiting]
  })
}

test "a picture opens its oldest question, so that the others aren't closed unasked"
    with test_tabs {
  play(() => {
    home = Household()
    park = home.activity("Park")
    for ago in 0..2 { home.parent.send(home.recording(park, ago, :went_well)) }
    tablet = home.child().open_tab("/me")
    tablet.click(picture("Park"))
    press(tablet, "No more")
    expect home.diary().map(entry => entry.reply) == [:waiting, :answered(:no_more)]
  })
}

type WayIn = start | park_picture | pizza_picture

test "whichever way the child goes in, they get their say on every occasion" (
  is_recorded: [Bool; 6],
  visits: [(WayIn, Bool); 6],
) with test_tabs {
  set_time_limit(120s)
  play(() => {
    home = Household()
    both = [home.activity("Park"), home.activity("Pizza")]
    for i in 0..6 {
      if is_recorded[i] {
        home.parent.send(home.recording(both[i % 2], i / 2, :went_well))
      }
    }

    // They go on until they're told that there are no questions.
    tablet = home.child().open_tab("/me")
    for (way, takes_next) in visits.map(it => it) + List.filled(6, (WayIn.start, false)) {
      if tablet.count(css(".start")) == 0 { break }
      tablet.click(match way {
        :start => css(".start")
        :park_picture => picture("Park")
        :pizza_picture => picture("Pizza")
      })

      press(tablet, "Again")
      if takes_next and tablet.is_visible("Next") {
        tablet.click("Next")
        press(tablet, "Again")
      }

      tablet.click("Home")
    }

    expect home.diary().all(entry => entry.reply == :answered(:again))
  })
}

test "the voice is silent until it's turned on, and then says the question and the answer"
    with test_tabs, Voice = SilentVoice {} {
  play(() => {
    tablet = first_question(Household())
    for step in ["Again", "Home", "Voice"] { tablet.click(step) }
    tablet.reload()
    tablet.click(css(".start"))
    wait(1s)
    tablet.click("No more")
  })

  expect Voice.say.calls.map(call => call.args.words) == ["Pizza", "No more"]
}
