import calls { Edit, Seen }
import server/scenarios { anonymous, wait }
import ../share/impressions { Impression }
import ./diary
import ./household { Household, answering, days_ago }
import ./main { play }

with scenarios

test "nobody but the child can answer or skip: no adult, other child or replaced device" {
  play(() => {
    (home, other) = (Household(), Household("Bob", "Leo"))
    park = home.activity("Park")
    home.parent.send(home.recording(park, 0, :went_well))
    impostors = [
      copy home.parent, home.adult("Bea", :relative), home.adult("Sam", :sitter), home.child(),
      other.child("Leo"), copy other.parent, anonymous(),
    ]

    mia = home.child()
    for impostor in impostors {
      expect impostor.send(answering(park, 0, :again)) fails e
        and e.kind is :forbidden | :not_found | :signed_out
      _ = impostor.post_call(Server.questions.skip(park.id, days_ago(0)))
    }

    expect home.diary()[0].reply == :waiting
    mia.send(answering(park, 0, :no_more))
    expect home.diary()[0].reply == :answered(:no_more)
  })
}

test "a skipped question can still be answered, and a skip doesn't undo an answer" {
  play(() => {
    home = Household()
    (park, mia) = (home.activity("Park"), home.child())
    home.parent.send(home.recording(park, 0, :went_well))
    skipping = Server.questions.skip(park.id, days_ago(0))
    mia.send(skipping)
    left = mia.send(Server.questions.unanswered())
    expect home.diary()[0].reply == :skipped and left.waiting.is_empty() and left.skipped.size == 1
    mia.send(answering(park, 0, :no_more))
    mia.send(skipping)
    expect home.diary()[0].reply == :answered(:no_more)
  })
}

test "questions come oldest first, and lapse with no opinion after a week" {
  play(() => {
    home = Household()
    (park, mia) = (home.activity("Park"), home.child())
    for ago in [0, 6] { home.parent.send(home.recording(park, ago, :went_well)) }
    expect mia.send(Server.questions.unanswered()).waiting.filter_map(it => it.day)
      == [days_ago(6), days_ago(0)]
    wait(48h)
    expect mia.send(Server.questions.unanswered()).waiting.size == 1
    expect home.diary().map(entry => entry.reply) == [:waiting, :unanswered]
  })
}

test "after no more, an adult can't get another try by recording an earlier day" {
  play(() => {
    home = Household()
    (park, mia) = (home.activity("Park"), home.child())
    home.parent.send(home.recording(park, 0, :went_well))
    mia.send(answering(park, 0, :no_more))
    home.parent.send(home.recording(park, 3, :went_well))
    expect mia.send(Server.questions.unanswered()).waiting.is_empty()
  })
}

test "once the child has answered, an old screen can't remove the occasion or change an impression" {
  play(() => {
    home = Household()
    park = home.activity("Park")
    home.parent.send(home.recording(park, 0, :went_well))
    seen = Seen.of(home.diary()[0])
    home.child().send(answering(park, 0, :no_more))

    expect home.parent.send(Server.diary.remove(home.id, seen)) fails e
      and e.message.starts_with("Mia has answered")
    hindsight = Edit.of(Impression { verdict: :went_well }, Impression { verdict: :went_badly })
    expect home.parent.send(
      Server.diary.change_impression(home.id, park.id, days_ago(0), hindsight)
    ) fails e and e.message.starts_with("Mia has answered")
  })
}
