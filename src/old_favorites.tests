import server/scenarios { TestClient, anonymous, wait }
import ../share/impressions { Verdict }
import ../share/reason_kinds { Standard }
import ./account { signed_in }
import ./household { Household, answering, days_ago, giving }
import ./main { play }
import ./people

with scenarios

// `said` has the child's answers about an occasion, in order, and `reason` is for the last.
data Done {
  name: Str,
  ago: Int,
  said: List<Opinion> = [:again],
  reason: Standard? = none,
  verdict: Verdict = :so_so,
}

fn card(home: Household, name: Str) -> Card {
  home.parent.send(Server.activities.list(home.id)).first_where(it => it.name == name)
    else home.activity(name)
}

// A session only lasts 30 days, so Ann signs in afresh.
fn pass_days(edit home: Household, count: Int) {
  if count == 0 { return }
  wait(24h * count)
  home.parent = signed_in("Ann")
}

// Has each occasion recorded and answered on its day, and ends on the day that they count back
// from.
fn live_through(edit home: Household, mia: TestClient, occasions: [Done]) {
  var ago = occasions.map(it => it.ago).max() else 0
  for done in occasions.sorted_by(it => -it.ago) {
    pass_days(edit home, ago - done.ago)
    ago = done.ago
    activity = card(home, done.name)
    home.parent.send(home.recording(activity, 0, done.verdict))
    answer = done.said.map(opinion => mia.send(answering(activity, 0, opinion))).last()
    if (answer, done.reason) is (some(id), some(reason)) { mia.send(giving(activity, id, reason)) }
  }

  pass_days(edit home, ago)
}

fn agains(name: Str, days: [Int]) -> List<Done> { days.map(ago => Done { name, ago }) }

fn sent(home: Household, adult: TestClient) -> List<Text> {
  adult.send(Server.old_favorites.candidates(home.id)).map(it => Text(it.activity.name))
}

test "a latest answer of No more keeps an activity off, until the child gives another" {
  play(() => {
    var home = Household()
    mia = home.child()
    live_through(
      edit home,
      mia,
      agains("Zoo", [40, 30]) + [Done { name: "Zoo", ago: 20, said: [] }],
    )
    zoo = card(home, "Zoo")
    expect sent(home, home.parent) == ["Zoo"]
    _ = mia.send(answering(zoo, each(none, some(20)), :no_more))
    expect sent(home, home.parent).is_empty()

    latest = each(Opinion.again, :not_sure)
    _ = mia.send(answering(zoo, none, latest))
    expect home.parent.send(Server.old_favorites.candidates(home.id))
      == [Candidate { activity: zoo, agains: 2, last_done: days_ago(20), latest, reason: none }]
  })
}

test "a full tie is in alphabetical order, whatever its capitals, spaces or accents" {
  play(() => {
    var home = Household()
    names: [Str] = [" Zoo", "Farm", "Éclairs", "bath"]
    mia = home.child()
    live_through(edit home, mia, names.flat_map(name => agains(name, [1, 0])))
    expect sent(home, home.parent) == ["bath", "Éclairs", "Farm", " Zoo"]
  })
}

test "the child, a stranger and a sitter who has been removed are refused the old favorites" {
  play(() => {
    var home = Household()
    mia = home.child()
    live_through(edit home, mia, agains("Zoo", [30, 14]))
    (di, bob) = (home.adult("Di", :sitter), Household("Bob", "Leo").parent)
    expect sent(home, di) == ["Zoo"]
    home.parent.send(Server.people.remove(home.id, home.id_of("Di")))
    expect sent(home, mia) fails e and e.kind is :forbidden
    expect sent(home, bob) fails e and e.kind is :not_found
    expect sent(home, di) fails e and e.kind is :not_found
    expect sent(home, anonymous()) fails e and e.kind is :signed_out
  })
}
