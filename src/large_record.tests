// Anyone can start a family and fill it, and every open screen's queries run again after each save.
// So a query whose work grew faster than the record would hold up the other families. This test
// catches that by running out of time.
import time
import server/backend { fake_user }
import server/private_rows { Private }
import ../share/impressions { Impression }
import ./activities
import ./child
import ./diary
import ./favorites
import ./misreadings
import ./questions
import ./state { Activity, Answer, Family, Member, Occasion, SavedImpression, State }

const now = Moment.epoch() + 500_000h

// Each activity was done on each of the last `days` days, and Ann misread every occasion.
fn large_record(activity_count: Int, days: Int) -> State {
  var db = State {}
  db.families.put("f", Family { child_name: "Mia" })
  db.people.put(("f", "ann"), Member { role: :parent, joined_at: now })
  db.people.put(("f", "mia"), Member { role: :child, joined_at: now })
  thought = SavedImpression { impression: Impression { verdict: :went_well, signs: [:smiling] } }
  for number in 0..activity_count {
    id = number.zero_pad(8)
    db.activities.put(("f", id), Activity { name: id, kind: :outing, symbol: :star })
    for i in 0..days {
      at = now - 24h * (days - 1 - i)
      day = time.date(at)
      db.occasions.put(("f", id, day), Occasion { recorded_by: "ann", recorded_at: at })
      db.impressions.put(("f", id, day, "ann"), Private("f", thought))
      db.answers.put(("f", id, i.zero_pad(8)), Private("f", Answer { opinion: :no_more, day, at }))
    }
  }

  db
}

test "each query keeps up with a record that's very wide or very long" {
  (activity_count, days) = each((150_000, 1), (1, 150_000))
  (db, ann, mia) = (large_record(activity_count, days), fake_user("ann"), fake_user("mia"))
  first = activities.list(ann, db, "f")[0]
  expect misreadings.by_activity(ann, db, "f").size == activity_count
  expect misreadings.breakdown(ann, db, "f").adults[0].too_rosy == activity_count * days
  expect favorites.lists(ann, db, "f").no_more.size == activity_count
  expect favorites.history(ann, db, "f", first.id).answers.size == days
  expect diary.newest(ann, db, now, "f", none, 65_535).entries.size == 65_535
  expect child.home(mia, db).lists.no_more.size == activity_count
  expect questions.unanswered(mia, db, now).waiting.is_empty()
}
