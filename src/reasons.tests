import test_tabs { BrowserTab, css }
import server/scenarios { TestClient, anonymous, wait }
import ../share/reason_kinds { Standard }
import ../site/src/voice { Voice }
import ./activities { Card }
import ./favorites
import ./household { Household, answering, days_ago, giving, history }
import ./main { play }
import ./screens { SilentVoice, first_question, picture, press, saying_why, status }

with scenarios

fn words_for(mia: TestClient, activity: Card, answer: Str) -> Text? {
  mia.send(Server.reasons.current(answer, activity.id))?.words
}

test "nobody but the child can give a reason: no adult, other child or device that's shut out" {
  play(() => {
    (home, other) = (Household(), Household("Bob", "Leo"))
    (pool, old_device) = (home.activity("Swimming"), home.child())
    answer = old_device.send(answering(pool, none, :no_more))
    impostors = [
      copy home.parent,
      home.adult("Di", :sitter),
      other.child("Leo"),
      old_device,
      anonymous(),
    ]

    mia = home.child()
    for impostor in impostors {
      expect impostor.send(giving(pool, answer, :it_hurt)) fails e
        and e.kind is :forbidden | :not_found | :signed_out
    }

    expect words_for(mia, pool, answer) is none
    mia.send(giving(pool, answer, :too_loud))
    expect words_for(mia, pool, answer) == "Too loud"
  })
}

test "a reason needs an answer about that activity" {
  play(() => {
    home = Household()
    (pool, zoo, mia) = (home.activity("Swimming"), home.activity("Zoo"), home.child())
    answer = mia.send(answering(pool, none, :no_more))
    expect mia.send(giving(zoo, answer, :fun)) fails e and e.kind is :not_found
    expect mia.send(giving(pool, "made up", :fun)) fails e and e.kind is :not_found
  })
}

test "a repeated press keeps its reason, and a new answer starts with none" {
  play(() => {
    home = Household()
    (pool, mia) = (home.activity("Swimming"), home.child())
    first = mia.send(answering(pool, none, :no_more))
    mia.send(giving(pool, first, :too_loud))
    expect mia.send(answering(pool, none, :no_more)) == first

    wait(1h)
    second = mia.send(answering(pool, none, :no_more))
    expect words_for(mia, pool, first) == "Too loud" and words_for(mia, pool, second) is none
  })
}

test "the adults see each answer's own reason, wherever they see the answer" with test_tabs {
  play(() => {
    home = Household()
    (pool, mia) = (home.activity("Swimming"), home.child())
    for ago in 0..3 { home.parent.send(home.recording(pool, ago, :went_well)) }
    first = mia.send(answering(pool, 2, :not_sure))
    _ = mia.send(answering(pool, 1, :again))
    mia.send(giving(pool, mia.send(answering(pool, 0, :no_more)), :too_loud))
    for reason in [Standard.scary, :fun, :calm] { mia.send(giving(pool, first, reason)) }

    tab = home.adult("Di", :sitter).open_tab("/family/{home.id}")
    expect tab.texts(css(".group.no_more :is(b, .words)")) == ["Swimming", "Too loud"]
    tab.click("Swimming")
    expect tab.texts(css(".latest :is(.opinion, .words)")) == ["No more", "Too loud"]
    tab.click("Every answer that Mia has given (3)")
    expect tab.texts(css(".answers :is(.opinion, .words, .earlier)"))
      == ["No more", "Too loud", "Again", "Earlier reasons: Scary, then Fun", "Not sure", "Calm"]
    tab.click("Diary")
    expect tab.texts(css(".opinion, .words"))
      == ["No more", "Too loud", "Again", "Not sure", "Calm"]
    tab.click("Misreadings")
    expect tab.texts(css(".opinion, .words"))
      == ["Not sure", "Calm", "Again", "No more", "Too loud"]
  })
}

// ## Through the page

test "the child says why, and each button saves the reason that's written on it" with test_tabs {
  play(() => {
    home = Household()
    tablet = saying_why(home, home.activity("Swimming"), "No more")
    expect tablet.texts(css("h1, .opinion")) == ["Swimming", "No more"] and status(tablet) == ""
    all = tablet.texts(css(".reason-button .words"))
    expect all.join(", ")
      == "Fun, Tasty, Calm, Too loud, Too busy, Tasted bad, Scary, It hurt, Something else"
    for words in all {
      tablet.click(words)
      expect status(tablet) == "You said: {words}" and home.diary()[0].reason?.words == words
      expect tablet.texts(css("[aria-pressed=true] .words")) == [words]
    }
  })
}

test "Say why and the reasons are in the same places, whatever the activity or answer"
    with test_tabs {
  set_time_limit(120s)
  (width, height) = each((390, 700), (700, 390))
  play(() => {
    home = Household()
    long_name = "Swimming with Gran at the big pool today"
    for name in ["Pasta", long_name] {
      home.parent.send(home.recording(home.activity(name), 0, :went_well))
    }

    _ = home.activity("Train")
    phone = home.child().open_tab("/me")
    phone.resize(width, height)
    visits = [("Pasta", "Again"), (long_name, "No more"), ("Train", "Not sure")]
    layouts = visits.map(((name, answer)) => {
      phone.click(picture(name))
      press(phone, answer)
      offer = phone.bounding_box("Say why")
      phone.click("Say why")
      buttons = phone.bounding_boxes(css(".reason-button"))
      phone.click("Home")
      (offer, buttons)
    })

    expect layouts.all(it => it == layouts[0])
  })
}

test "a skip isn't offered Say why, and the child can go on with no reason" with test_tabs {
  play(() => {
    home = Household()
    tablet = first_question(home)
    expect not tablet.is_visible("Say why")
    tablet.click("Skip")
    expect tablet.texts(css("h1")) == ["Pizza"] and not tablet.is_visible("Say why")
    for step in ["Not sure", "Say why", "Done"] { press(tablet, step) }
    expect tablet.address() == "/me"
    expect home.diary().map(it => (it.reply, it.reason))
      == [(:answered(:not_sure), none), (:skipped, none)]
  })
}

test "a happy reason doesn't make a no more a favorite" with test_tabs {
  play(() => {
    home = Household()
    saying_why(home, home.activity("Playground"), "No more").click("Fun")
    tab = home.parent.open_tab("/family/{home.id}")
    expect tab.texts(css(".group.no_more :is(b, .words)")) == ["Playground", "Fun"]
    expect tab.count(css(".group.again b")) == 0
  })
}

test "a reason goes to the answer on its own screen, even if there's a newer one" with test_tabs {
  play(() => {
    home = Household()
    (pool, mia) = (home.activity("Swimming"), home.child())
    home.parent.send(home.recording(pool, 3, :went_well))
    first = mia.open_tab("/me/about/{pool.id}/{days_ago(3)}")
    for step in ["No more", "Say why", "Too loud", "Too loud", "Too busy"] { press(first, step) }
    expect home.diary()[0].reason?.words == "Too busy"
    expect history(home, pool) == ["No more, Too busy, Too loud"]

    second = mia.open_tab("/me")
    second.click(picture("Swimming"))
    press(second, "Again")
    press(first, "Too loud")
    expect home.diary()[0].reply == :answered(:no_more)
    expect home.diary()[0].reason?.words == "Too loud"
    favorites = home.parent.send(Server.favorites.lists(home.id)).favorites
    expect favorites.map(it => (it.activity, it.reason)) == [(pool, none)]
  })
}

test "back at the three buttons, the same answer keeps its reason, and another has none"
    with test_tabs {
  play(() => {
    home = Household()
    pool = home.activity("Swimming")
    tablet = saying_why(home, pool, "No more")
    for step in ["Too loud", "Back", "No more", "Say why"] { press(tablet, step) }
    expect tablet.texts(css("[aria-pressed=true] .words")) == ["Too loud"]
    for step in ["Back", "Not sure", "Say why"] { press(tablet, step) }
    expect tablet.count(css("[aria-pressed=true]")) == 0
    expect history(home, pool) == ["Not sure", "No more, Too loud"]
  })
}

test "a double tap on Say why, or on Back, presses nothing else" with test_tabs {
  play(() => {
    tablet = first_question(Household())
    tablet.click("No more")
    for step in ["Say why", "Back"] {
      tablet.click(step)
      wait(600ms)
      expect tablet.count(css("main button:enabled:not(.next)")) == 0
      wait(200ms)
      expect tablet.count(css("main button:disabled")) == 0
    }
  })
}

test "the voice, once it's on, asks why and says each reason that's saved"
    with test_tabs, Voice = SilentVoice {} {
  play(() => {
    home = Household()
    tablet = saying_why(home, home.activity("Swimming"), "No more")
    for step in ["Fun", "Home", "Voice"] { tablet.click(step) }
    tablet.click(picture("Swimming"))
    for step in ["Not sure", "Say why", "Too loud"] { press(tablet, step) }
    tablet.set_network(:offline)
    tablet.click("Scary")
    wait(1m)
  })

  expect Voice.say.calls.map(call => call.args.words)
    == ["Swimming", "Not sure", "Why?", "Too loud"]
}
