import test_tabs { css }
import server/scenarios { TestClient, anonymous, wait }
import ../share/reason_kinds { Standard }
import ./activities { Card }
import ./household { Household, answering, giving }
import ./main { play }

with scenarios

fn words_for(mia: TestClient, activity: Card, answer: Str) -> Text? {
  mia.send(Server.reasons.current(answer, activity.id))?.words
}

test "nobody but the child can give a reason: no adult, other child or device that's shut out" {
  play(() => {
    (home, other) = (Household(), Household("Bob", "Leo"))
    (pool, old_device) = (home.activity("Swimming"), home.child())
    answer = old_device.send(answering(pool, none, :no_more))
    impostors = [
      copy home.parent,
      home.adult("Di", :sitter),
      other.child("Leo"),
      old_device,
      anonymous(),
    ]

    mia = home.child()
    for impostor in impostors {
      expect impostor.send(giving(pool, answer, :it_hurt)) fails e
        and e.kind is :forbidden | :not_found | :signed_out
    }

    expect words_for(mia, pool, answer) is none
    mia.send(giving(pool, answer, :too_loud))
    expect words_for(mia, pool, answer) == "Too loud"
  })
}

test "a reason needs an answer about that activity" {
  play(() => {
    home = Household()
    (pool, zoo, mia) = (home.activity("Swimming"), home.activity("Zoo"), home.child())
    answer = mia.send(answering(pool, none, :no_more))
    expect mia.send(giving(zoo, answer, :fun)) fails e and e.kind is :not_found
    expect mia.send(giving(pool, "made up", :fun)) fails e and e.kind is :not_found
  })
}

test "a repeated press keeps its reason, and a new answer starts with none" {
  play(() => {
    home = Household()
    (pool, mia) = (home.activity("Swimming"), home.child())
    first = mia.send(answering(pool, none, :no_more))
    mia.send(giving(pool, first, :too_loud))
    expect mia.send(answering(pool, none, :no_more)) == first

    wait(1h)
    second = mia.send(answering(pool, none, :no_more))
    expect words_for(mia, pool, first) == "Too loud" and words_for(mia, pool, second) is none
  })
}

test "the adults see each answer's own reason, wherever they see the answer" with test_tabs {
  play(() => {
    home = Household()
    (pool, mia) = (home.activity("Swimming"), home.child())
    for ago in 0..3 { home.parent.send(home.recording(pool, ago, :went_well)) }
    first = mia.send(answering(pool, 2, :not_sure))
    _ = mia.send(answering(pool, 1, :again))
    mia.send(giving(pool, mia.send(answering(pool, 0, :no_more)), :too_loud))
    for reason in [Standard.scary, :fun, :calm] { mia.send(giving(pool, first, reason)) }

    tab = home.adult("Di", :sitter).open_tab("/family/{home.id}")
    expect tab.texts(css(".group.no_more :is(b, .words)")) == ["Swimming", "Too loud"]
    tab.click("Swimming")
    expect tab.texts(css(".latest :is(.opinion, .words)")) == ["No more", "Too loud"]
    tab.click("Every answer that Mia has given (3)")
    expect tab.texts(css(".answers :is(.opinion, .words, .earlier)"))
      == ["No more", "Too loud", "Again", "Earlier reasons: Scary, then Fun", "Not sure", "Calm"]
    tab.click("Diary")
    expect tab.texts(css(".opinion, .words"))
      == ["No more", "Too loud", "Again", "Not sure", "Calm"]
    tab.click("Misreadings")
    expect tab.texts(css(".opinion, .words"))
      == ["Not sure", "Calm", "Again", "No more", "Too loud"]
  })
}
