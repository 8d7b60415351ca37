// Anyone can start a family and fill it, and every open screen's queries run again after each save.
// So a query whose work grew faster than the record would hold up the other families. This test
// catches that by running out of time.
import time
import server/backend { fake_user }
import server/private_rows { Private }
import ../share/impressions { Impression }
import ../share/opinions { Opinion }
import ./child
import ./diary
import ./favorites
import ./misreadings
import ./old_favorites
import ./questions
import ./state {
  Activity, Answer, Family, GivenReason, Member, Occasion, SavedImpression, State, Warning,
}
import ./warnings
import ./why

const now = Moment.epoch() + 500_000h

// Each activity was done on each of the last `days` days, Ann thought that it went well, and Mia
// gave that opinion and said why.
fn large_record(activity_count: Int, days: Int, opinion: Opinion = :no_more) -> State {
  var db = State {}
  db.families.put("f", Family { child_name: "Mia" })
  db.people.put(("f", "ann"), Member { role: :parent, joined_at: now })
  db.people.put(("f", "mia"), Member { role: :child, joined_at: now })
  thought = SavedImpression { impression: Impression { verdict: :went_well, signs: [:smiling] } }
  for number in 0..activity_count {
    id = number.zero_pad(8)
    db.activities.put(("f", id), Activity { name: id, kind: :outing, symbol: :star })
    for i in 0..days {
      at = now - 24h * (days - 1 - i)
      day = time.date(at)
      db.occasions.put(("f", id, day), Occasion { recorded_by: "ann", recorded_at: at })
      db.impressions.put(("f", id, day, "ann"), Private("f", thought))
      db.answers.put(("f", id, i.zero_pad(8)), Private("f", Answer { opinion, day, at }))
      given = GivenReason { reason: :standard(:it_hurt), at }
      db.reasons.put(("f", id, i.zero_pad(8), 1), Private("f", given))
      warning = Warning { activity: id, answer: i.zero_pad(8), reason: :it_hurt, at }
      db.warnings.put(("f", "ann", "{id} {i}"), Private("f", warning))
    }
  }

  db
}

type Query = by_activity | breakdown | lists | history | newest | home | unanswered | why | warnings

// Each query has a run to itself, so that a slow machine stays far from the limit.
test "each query keeps up with a record that's very wide or very long" {
  (width, days) = each((100_000, 1), (1, 100_000))
  (db, ann, mia) = (large_record(width, days), fake_user("ann"), fake_user("mia"))
  expect match each(
    Query.by_activity, :breakdown, :lists, :history, :newest, :home, :unanswered, :why, :warnings,
  ) {
    :by_activity => misreadings.by_activity(ann, db, "f").size == width
    :breakdown => misreadings.breakdown(ann, db, "f").adults[0].too_rosy == width * days
    :lists => favorites.lists(ann, db, "f").no_more.size == width
    :history => favorites.history(ann, db, "f", "00000000").answers.size == days
    :newest => diary.newest(ann, db, now, "f", none, 20_000).entries.size == 20_000
    :home => child.home(mia, db).lists.no_more.size == width
    :unanswered => questions.unanswered(mia, db, now).waiting.is_empty()
    :warnings => warnings.mine(ann, db, "f").size == width * days
    :why => why.counts(ann, db, "f")[0].times == width * days
  }
}

test "the questions keep up when every occasion is waiting for an answer" {
  var db = large_record(100_000, 1)
  db.answers.clear()
  expect questions.unanswered(fake_user("mia"), db, now).waiting.size == 100_000
}

test "the old favorites keep up when every occasion got Again" {
  (width, days) = each((50_000, 2), (1, 100_000))
  db = large_record(width, days, opinion: :again)
  found = old_favorites.candidates(fake_user("ann"), db, "f")
  expect found.size == width and found[0].agains == days
}
