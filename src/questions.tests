import calls { Edit, Seen }
import tasks
import server/scenarios { anonymous, wait }
import ../share/impressions { Impression }
import ./activities { Details }
import ./diary
import ./favorites
import ./household { Household, answering, days_ago }
import ./main { play }

with scenarios

test "nobody but the child can answer or skip: no adult, other child or replaced device" {
  play(() => {
    (home, other) = (Household(), Household("Bob", "Leo"))
    park = home.activity("Park")
    home.parent.send(home.recording(park, 0, :went_well))
    impostors = [
      copy home.parent, home.adult("Bea", :relative), home.adult("Sam", :sitter), home.child(),
      other.child("Leo"), copy other.parent, anonymous(),
    ]

    mia = home.child()
    for impostor in impostors {
      expect impostor.send(answering(park, 0, :again)) fails e
        and e.kind is :forbidden | :not_found | :signed_out
      _ = impostor.post_call(Server.questions.skip(park.id, days_ago(0)))
    }

    expect home.diary()[0].reply == :waiting
    _ = mia.send(answering(park, 0, :no_more))
    expect home.diary()[0].reply == :answered(:no_more)
  })
}

test "a skipped question can still be answered, and a skip doesn't undo an answer" {
  play(() => {
    home = Household()
    (park, mia) = (home.activity("Park"), home.child())
    home.parent.send(home.recording(park, 0, :went_well))
    skipping = Server.questions.skip(park.id, days_ago(0))
    mia.send(skipping)
    left = mia.send(Server.questions.unanswered())
    expect home.diary()[0].reply == :skipped and left.waiting.is_empty() and left.skipped.size == 1
    _ = mia.send(answering(park, 0, :no_more))
    mia.send(skipping)
    expect home.diary()[0].reply == :answered(:no_more)
  })
}

test "questions come oldest first, and lapse with no opinion after a week" {
  play(() => {
    home = Household()
    (park, mia) = (home.activity("Park"), home.child())
    for ago in [0, 6] { home.parent.send(home.recording(park, ago, :went_well)) }
    expect mia.send(Server.questions.unanswered()).waiting.filter_map(it => it.day)
      == [days_ago(6), days_ago(0)]
    wait(48h)
    expect mia.send(Server.questions.unanswered()).waiting.size == 1
    expect home.diary().map(entry => entry.reply) == [:waiting, :unanswered]
  })
}

test "after no more, an adult can't get another try by recording an earlier day" {
  play(() => {
    home = Household()
    (park, mia) = (home.activity("Park"), home.child())
    home.parent.send(home.recording(park, 0, :went_well))
    _ = mia.send(answering(park, 0, :no_more))
    home.parent.send(home.recording(park, 3, :went_well))
    expect mia.send(Server.questions.unanswered()).waiting.is_empty()
  })
}

test "a no more that nobody asked for can't be followed by an earlier day either" {
  play(() => {
    home = Household()
    (train, mia) = (home.activity("Train"), home.child())
    _ = mia.send(answering(train, none, :no_more))
    for ago in 1..=6 { home.parent.send(home.recording(train, ago, :went_well)) }
    expect mia.send(Server.questions.unanswered()) == Unanswered {}
    expect home.diary().all(entry => entry.reply == :unanswered)

    // If they're taken on it again, they get their say.
    wait(24h)
    home.parent.send(home.recording(train, 0, :went_well))
    expect mia.send(Server.questions.unanswered()).waiting
      == [Question { activity: train, day: days_ago(0) }]
  })
}

test "a page that sends no date is still heard, and closes each day that has ended anywhere" {
  play(() => {
    home = Household()
    (train, mia) = (home.activity("Train"), home.child())
    wait(2h)  // It's now tomorrow in the far east.
    _ = mia.send(Server.questions.answer(Question { activity: train, day: none }, :no_more))
    home.parent.send(home.recording(train, 0, :went_well))
    expect home.diary()[0].reply == :unanswered
  })
}

test "an adult can't get another try by removing an occasion as the child refuses it" {
  ago = each(0, 1)
  play(() => {
    home = Household()
    (train, mia) = (home.activity("Train"), home.child())
    home.parent.send(home.recording(train, ago, :went_well))
    home.parent.send(Server.diary.remove(home.id, Seen.of(home.diary()[0])))
    _ = mia.send(answering(train, ago, :no_more))
    home.parent.send(home.recording(train, ago, :went_well))
    expect mia.send(Server.questions.unanswered()) == Unanswered {}
  })
}

test "a no more about a day that hasn't come can't stop the questions" {
  play(() => {
    home = Household()
    (train, mia) = (home.activity("Train"), home.child())
    _ = mia.send(answering(train, -90_000, :no_more))
    home.parent.send(home.recording(train, 0, :went_well))
    expect home.diary()[0].reply == :waiting
  })
}

test "an earlier day is still asked about after another unasked answer, or a no more to something else" {
  play(() => {
    home = Household()
    (train, mia) = (home.activity("Train"), home.child())
    _ = mia.send(answering(train, none, each(:again, :not_sure)))
    _ = mia.send(answering(home.activity("Bus"), none, :no_more))
    home.parent.send(home.recording(train, 4, :went_well))
    expect mia.send(Server.questions.unanswered()).waiting.size == 1
  })
}

test "once the child has answered, an old screen can't remove the occasion or change an impression" {
  play(() => {
    home = Household()
    park = home.activity("Park")
    home.parent.send(home.recording(park, 0, :went_well))
    seen = Seen.of(home.diary()[0])
    _ = home.child().send(answering(park, 0, :no_more))

    expect home.parent.send(Server.diary.remove(home.id, seen)) fails e
      and e.message.starts_with("Mia has answered")
    hindsight = Edit.of(Impression { verdict: :went_well }, Impression { verdict: :went_badly })
    expect home.parent.send(
      Server.diary.change_impression(home.id, park.id, days_ago(0), hindsight)
    ) fails e and e.message.starts_with("Mia has answered")
  })
}

test "an answer isn't lost if an adult removes its occasion at the same moment" {
  play(() => {
    home = Household()
    (park, mia) = (home.activity("Park"), home.child())
    home.parent.send(home.recording(park, 0, :went_well))
    (removal, refusal) =
      (Server.diary.remove(home.id, Seen.of(home.diary()[0])), answering(park, 0, :no_more))
    _ = simulate(only: [], () => tasks.map_index(2, i => {
      if i == 0 { home.parent.post_call(removal) } else { mia.post_call(refusal) }
    }))

    expect home.parent.send(Server.favorites.lists(home.id)).no_more.size == 1
  })
}

test "an answer is saved once, and stays the latest, even if the server crashes or its disk fails" {
  set_time_limit(120s)
  play(() => {
    home = Household()
    (park, mia) = (home.activity("Park"), home.child())
    _ = mia.send(answering(park, none, :again))
    same_call = mia.with_header("idempotency-key", "second-thoughts")
    _ = simulate(() => same_call.post_call(answering(park, none, :no_more)))
    _ = same_call.send(answering(park, none, :no_more))
    given = home.parent.send(Server.favorites.history(home.id, park.id)).answers
    expect given.map(it => it.opinion) == [:no_more, :again]
  })
}

test "an answer isn't saved for an activity that was renamed while the child was looking" {
  play(() => {
    home = Household()
    park = home.activity("Park")
    renaming = Edit.of(Details { name: "Park" }, Details { name: "Dentist" })
    _ = home.parent.send(Server.activities.change(home.id, park.id, renaming))
    expect home.child().send(answering(park, none, :again)) fails e and e.kind is :invalid
  })
}
