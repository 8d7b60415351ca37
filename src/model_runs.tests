// Takes a family through some weeks of random steps, and compares what they're shown with the
// model. It calls the exports directly, so that a run can be long enough to fill the misreadings'
// window.
import calls { Edit, Seen }
import random
import time { Date }
import server/backend { fake_user }
import server/saved_state { fake_tx }
import ../share/impressions { Impression, Sign, Verdict }
import ../share/opinions { Opinion }
import ../share/reason_kinds { Standard }
import ../share/roles { Role }
import ./activities { Card, Details }
import ./child
import ./diary { Report }
import ./favorites { Said }
import ./misreadings
import ./model { Model }
import ./old_favorites
import ./questions { Question }
import ./reasons { ReasonCard }
import ./state { Activity, ActivityName, Family, Member, OwnReason, State }
import ./warnings
import ./why

type Deed =
  | record
  | record_unseen
  | change
  | remove
  | answer
  | answer_unasked
  | skip
  | say_why
  | see_warning

data Step {
  deed: Deed,
  adult: Text,
  activity: Card,
  day: Date,
  impression: Impression,
  opinion: Opinion,
  reason: ReasonCard,
  steps_back: Int,  // which answer or warning it's about, where 0 is the newest
}

type Zone = Int where -12 <= it <= 14

test "every question, tally and misreading agrees with a plain model" (seed: u32, zone: Zone) {
  set_time_limit(120s)
  var db = new_family(), rng = random.new(seed), now = Moment.epoch() + 500_000h
  cards = activities.list(fake_user("Ann"), db, "f")
  var plain = Model { adults: ["Ann", "Bea", "Sam"], activities: cards, utc_offset: 1h * zone }
  for _ in 0..12 {
    for _ in 0..34 {
      step = draw_step(edit rng, plain, now)

      // A step is sometimes taken twice, as when the child presses a button again.
      for _ in 0..pick(edit rng, [1, 1, 1, 2]) {
        take_step(edit db, edit plain, step, now)
        now += pick(edit rng, [1s, 1s, 59m, 1h, 7h])
      }
    }

    compare(db, plain, now)
  }
}

// This has more activities, and few enough days that they often tie.
test "the old favorites agree with a plain model, among many activities" (seed: u32, zone: Zone) {
  set_time_limit(120s)
  var db = new_family(), rng = random.new(seed), now = Moment.epoch() + 500_000h
  for name in ["Zoo", "bath", "Train", "Farm"] {
    db.activities.put(("f", name), Activity { name, kind: :outing, symbol: :star })
  }

  cards = activities.list(fake_user("Ann"), db, "f")
  var plain = Model { adults: ["Ann", "Bea", "Sam"], activities: cards, utc_offset: 1h * zone }
  for _ in 0..5 {
    for _ in 0..12 {
      step = draw_step(edit rng, plain, now)
      opinion = pick(edit rng, [Opinion.again, :again, step.opinion])
      take_step(edit db, edit plain, Step { ..step, deed: :record }, now)
      take_step(edit db, edit plain, Step { ..step, deed: :answer, opinion }, now + 1s)
      take_step(edit db, edit plain, draw_step(edit rng, plain, now), now + 2s)
      now += 2h
    }

    expect old_favorites.candidates(fake_user("Sam"), db, "f") == plain.old_favorites()
  }
}

fn new_family() -> State {
  var db = State {}
  db.families.put("f", Family { child_name: "Mia" })
  for i, name in ["Ann", "Bea", "Sam", "Mia"] {
    db.people.put(("f", name), Member { role: Role.all[i], joined_at: Moment.epoch() })
    if name != "Mia" { db.names.put(name, name) }
  }

  for id, name in ["Soup", "Park"] {
    db.activities.put(("f", "{id}"), Activity { name, kind: :outing, symbol: :star })
  }

  db.own_reasons.put(("f", "d"), OwnReason { words: "dogs", symbol: :dog, place: 0 })
  db
}

fn standard(it: Standard) -> ReasonCard {
  ReasonCard { reason: :standard(it), words: it.label, emoji: it.emoji }
}

fn all_reasons() -> List<ReasonCard> {
  Standard.all.map(it => standard(it))
    + [ReasonCard { reason: :own("d"), words: "dogs", emoji: "🐕" }]
}

fn pick<T: Copy + Owned>(edit rng: random.Rng, choices: [T]) -> T {
  choices[rng.below(choices.size)]
}

// Most steps are about today, so that they meet. The others straddle each end of the week.
fn draw_step(edit rng: random.Rng, plain: Model, now: Moment) -> Step {
  is_usual = rng.below(2) == 0
  Step {
    deed: if is_usual {
      pick(edit rng, [Deed.record, :record, :answer, :say_why, :say_why])
    } else {
      pick(edit rng, Deed.all)
    },
    adult: pick(edit rng, plain.adults),
    activity: pick(edit rng, plain.activities),
    day: time.date(now - 24h * pick(edit rng, [0, 0, 0, 0, 0, 1, 1, 3, 7, -1])),
    impression: Impression {
      verdict: pick(edit rng, Verdict.all),
      signs: [pick(edit rng, Sign.all), pick(edit rng, Sign.all)],
    },
    opinion: pick(edit rng, Opinion.all),
    reason: if rng.below(3) == 0 { standard(:it_hurt) } else { pick(edit rng, all_reasons()) },
    steps_back: pick(edit rng, [0, 0, 0, 1, 3]),
  }
}

fn take_step(edit db: State, edit plain: Model, step: Step, now: Moment) {
  Step { deed, adult, activity, day, impression, opinion, .. } = step
  (user, mia) = (fake_user(adult), fake_user("Mia"))
  match deed {
    :record | :record_unseen => {
      noted = if deed == :record { some(impression) } else { none }
      report = Report { activity: activity.id, day, impression: noted }
      var tx = fake_tx(adult, now)
      expect is_accepted(() => diary.record(user, edit db, edit tx, "f", report))
        == plain.record(adult, activity, day, noted, now)
    }
    :change => {
      own = entry_for(db, step, now)?.adults.first_where(it => it.adult == adult)?.impression
      edited = Edit.of(own else impression, impression)
      expect is_accepted(
        () => _ = diary.change_impression(user, edit db, "f", activity.id, day, edited)
      ) == plain.change(adult, activity, day, impression)
    }
    :remove => {
      seen = Seen.of(entry_for(db, step, now) else return)
      is_removed = is_accepted(() => diary.remove(user, edit db, now, "f", seen))
      expect is_removed == plain.remove(adult, activity, day)
        and is_removed == seen.value.may_remove
    }
    :answer | :answer_unasked => {
      question = Question { activity, day: if deed == :answer { day } else { none } }
      var tx = fake_tx("Mia", now)
      id = questions.answer(mia, edit db, edit tx, question, opinion, today: plain.today(now))
      plain.answer(id, question, opinion, now)
    }
    :say_why => {
      position = plain.presses.size - 1 - step.steps_back
      answer = plain.presses.get(position) else return
      var tx = fake_tx("Mia", now)
      reasons.give(mia, edit db, edit tx, answer.id, answer.activity.id, step.reason.reason)
      plain.give(position, step.reason, now)
    }
    :see_warning => {
      position = plain.warnings.size - 1 - step.steps_back
      if position < 0 { return }
      id = warnings.mine(fake_user("Ann"), db, "f")[step.steps_back].id
      warnings.mark_seen(fake_user("Ann"), edit db, "f", id)
      plain.warnings.remove(position)
    }
    :skip => {
      var tx = fake_tx("Mia", now)
      questions.skip(mia, edit db, edit tx, activity.id, day)
      plain.skip(activity, day, now)
    }
  }
}

fn is_accepted<E>(call: fn() fails E) -> Bool {
  call() catch _ { return false }
  true
}

fn entries(db: State, adult: Str, now: Moment) -> List<diary.Entry> {
  diary.newest(fake_user(adult), db, now, "f", none, 999).entries
}

fn entry_for(db: State, step: Step, now: Moment) -> diary.Entry? {
  entries(db, step.adult, now)
    .first_where(it => it.day == step.day and it.activity == step.activity)
}

fn compare(db: State, plain: Model, now: Moment) {
  (sam, mia) = (fake_user("Sam"), fake_user("Mia"))
  expect questions.unanswered(mia, db, now) == plain.unanswered(now)
  expect child.home(mia, db).lists == plain.lists()
  expect favorites.lists(sam, db, "f") == plain.lists()
  expect old_favorites.candidates(sam, db, "f") == plain.old_favorites()
  expect misreadings.by_activity(sam, db, "f") == plain.misreadings()
  expect misreadings.breakdown(sam, db, "f") == plain.breakdown()
  expect why.counts(sam, db, "f") == plain.why(all_reasons())
  expect warnings.mine(fake_user("Ann"), db, "f").map(it => (it.activity, it.reason, it.at))
    == plain.warnings.reversed().map(it => (it.0.activity, it.1, it.2))
  for activity in plain.activities {
    presses = plain.presses.filter(it => it.activity == activity).reversed()
    expect favorites.history(sam, db, "f", activity.id).answers == presses.map(it => Said {
      opinion: it.opinion,
      day: it.day,
      at: it.at,
      reasons: it.reasons.reversed(),
    })
  }

  (shown, outings) = (entries(db, "Ann", now), plain.oldest_first().reversed())
  expect shown.map(it => (it.activity, it.day, it.reply, it.reason))
    == outings.map(it => (it.activity, it.day, plain.reply(it, now), plain.reason(it)))
  for i, outing in outings {
    thoughts = outing.thoughts.sorted_by(it => it.adult[..])
    expect shown[i].adults.map(it => (it.adult, it.impression, it.reading))
      == thoughts.map(it => (it.adult, it.impression, plain.reading(outing, it)))
  }
}

// The model's activities never change, so this tries a parent who changes those as well.
test "nothing that a parent removes, renames or adds has a skipped question wait again" (
  seed: u32,
) {
  var db = new_family(), rng = random.new(seed), now = Moment.epoch() + 500_000h
  (ann, mia, day) = (fake_user("Ann"), fake_user("Mia"), time.date(now))
  var skipped = List<Card>()
  for _ in 0..60 {
    now += 1s
    var tx = fake_tx("Ann", now)
    details = Details { name: pick<ActivityName>(edit rng, ["Soup", "SOUP", "Park", "Zoo"]) }
    _ = is_accepted(() => _ = activities.add(ann, edit db, edit tx, "f", details))
    card = pick(edit rng, activities.list(ann, db, "f"))
    for entry in entries(db, "Ann", now) { diary.remove(ann, edit db, now, "f", Seen.of(entry)) }
    match rng.below(8) {
      0 => {
        var own_tx = fake_tx("Mia", now)
        questions.skip(mia, edit db, edit own_tx, card.id, day)
        skipped.push(card)
      }
      1..=3 => activities.remove(ann, edit db, "f", Seen.of(card))
      else => {
        renaming = Edit.of(Details { name: card.name }, details)
        _ = is_accepted(() => _ = activities.change(ann, edit db, "f", card.id, renaming))
      }
    }

    cards = activities.list(ann, db, "f")
    for it in cards {
      diary.record(ann, edit db, edit tx, "f", Report { activity: it.id, day, impression: none })
    }

    waiting = questions.unanswered(mia, db, now).waiting.map(it => it.activity)
    expect waiting.sorted_by(it => it.name.lower_ascii()) == cards.filter(it => {
      not skipped.any(was => was.id == it.id or was.name.equals_no_case_ascii(it.name))
    })
  }
}
