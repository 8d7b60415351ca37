// What the child would like to do again, and hasn't for a while.
import icons { Icon }
import time { Date }
import ../../src/old_favorites { Candidate }
import ./calendar
import ./opinion_views { OpinionBadge }
import ./picture { Picture }
import ./reason_views { ReasonBadge }

const days_until_old = 14
const most_shown = 3

fn days_since(day: Date, today: Date) -> Int { today.day_number() - day.day_number() }

// The candidates come in the order that they're shown in.
pub fn old_on(today: Date, candidates: [Candidate]) -> List<Candidate> {
  spec due = candidates.filter(it => it.last_done.day_number() + 14 <= today.day_number())
  claim result == due[..min(due.size, 3)]

  var found = candidates.filter(it => days_since(it.last_done, today) >= days_until_old)
  found.truncate(most_shown)
  found
}

pub view OldFavoriteList(family: Text, candidates: List<Candidate>) {
  live shown = old_on(calendar.today, candidates)

  if @shown.is_empty() { return }
  <div class="old-favorites">
    <h2><Icon name={icons.history}/>"Old favorites"</h2>
    <ul class="tiles">
      for it in @shown key it.activity.id {
        <li class="tile">
          <Picture activity={it.activity}/>
          <div>
            <a href="/family/{family}/activities/{it.activity.id}"><b>{it.activity.name}</b></a>
            <small class="muted">"“Again” on {it.agains} occasions"</small>
            <small class="muted">
              "Last done {days_since(it.last_done, calendar.today)} days ago"
            </small>
            <span class="said">
              <small class="muted">"Latest answer:"</small>
              <OpinionBadge opinion={it.latest}/>
              <ReasonBadge reason={it.reason}/>
            </span>
          </div>
        </li>
      }
    </ul>
  </div>
}
