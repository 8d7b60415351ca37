// Which of the child's reasons keep coming up, and about what.
import time { Date }
import server/backend { User }
import ../share/opinions { Opinion, Tally }
import ../share/reason_kinds { Reason }
import ./access { Viewer }
import ./activities { Card }
import ./names { spelling }
import ./reasons { ReasonCard }
import ./state { State }

pub data ActivityCount { activity: Card, tally: Tally }
pub data ReasonCount { reason: ReasonCard, times: Int, activities: List<ActivityCount> }

// Of the answers that share one of these, only the last counts.
type Turn = occasion(Date) | unasked_on(Date)

// What the child said in each of an activity's answers that count, by reason.
fn counted(db: State, viewer: Viewer, activity: Str) -> Map<Reason, List<Opinion>> {
  var last = Map<Turn, (Text, Opinion)>()
  for (id, answer) in viewer.answers(db, activity) {
    turn: Turn = match answer.day {
      some(day) => :occasion(day)
      none => :unasked_on(answer.day_given())
    }

    last[turn] = (id, answer.opinion)
  }

  var found = Map<Reason, List<Opinion>>()
  for _, (id, opinion) in last {
    reason = viewer.reason_for(db, activity, id) else continue
    found.get_or_insert(reason, []).push(opinion)
  }

  found
}

// The most frequent come first, among both the reasons and each one's activities.
export query counts(user: User, db: State, family: Text) -> List<ReasonCount> {
  viewer = access.viewer(db, user, family, :see_record)
  var by_reason = Map<Reason, List<ActivityCount>>()
  for activity in activities.cards(db, viewer).sorted_by(it => spelling(it.name)) {
    for reason, given in counted(db, viewer, activity.id) {
      by_reason.get_or_insert(reason, []).push(ActivityCount { activity, tally: Tally(given) })
    }
  }

  found = by_reason.map((reason, all) => ReasonCount {
    reason: reasons.card(db, viewer, reason),
    times: all.sum(it => it.tally.total()),
    activities: all.sorted_by(it => -it.tally.total()),
  })

  found.sorted_by(it => (-it.times, spelling(it.reason.words)))
}
