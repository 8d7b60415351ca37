// Anyone can start a family and fill it, and every open screen's queries run again after each save.
// So a query whose work grew faster than the record would hold up the other families. These tests
// catch that by running out of time.
import time
import server/backend { fake_user }
import server/private_rows { Private }
import ../share/impressions { Impression }
import ./misreadings
import ./state { Activity, Answer, Family, Member, Occasion, SavedImpression, State }

const now = Moment.epoch() + 500_000h

// Each activity was done on each of the last `days` days, and Ann misread every occasion.
fn large_record(activity_count: Int, days: Int) -> State {
  var db = State {}
  db.families.put("f", Family { child_name: "Mia" })
  db.people.put(("f", "ann"), Member { role: :parent, joined_at: now })
  db.people.put(("f", "mia"), Member { role: :child, joined_at: now })
  thought = SavedImpression { impression: Impression { verdict: :went_well, signs: [:smiling] } }
  for number in 0..activity_count {
    id = number.zero_pad(8)
    db.activities.put(("f", id), Activity { name: id, kind: :outing, symbol: :star })
    for i in 0..days {
      at = now - 24h * (days - 1 - i)
      day = time.date(at)
      db.occasions.put(("f", id, day), Occasion { recorded_by: "ann", recorded_at: at })
      db.impressions.put(("f", id, day, "ann"), Private("f", thought))
      db.answers.put(("f", id, i.zero_pad(8)), Private("f", Answer { opinion: :no_more, day, at }))
    }
  }

  db
}

test "the misreadings of very many activities are found in good time" {
  db = large_record(150_000, 1)
  expect misreadings.by_activity(fake_user("ann"), db, "f").size == 150_000
}
