import calls { Seen }
import test_tabs { BrowserTab, css, open_blank_tab }
import server/scenarios { TestClient, anonymous, becomes_true, wait }
import ../share/impressions { Verdict }
import ../share/reason_kinds { Standard }
import ./account { sign_in_by_form, signed_in }
import ./diary
import ./household { Household, answering, days_ago, giving }
import ./main { play }
import ./people
import ./questions
import ./screens { is_inside }

with scenarios

// `said` has the child's answers about an occasion, in order, and `reason` is for the last.
data Done {
  name: Str,
  ago: Int,
  said: List<Opinion> = [:again],
  reason: Standard? = none,
  verdict: Verdict = :so_so,
}

fn card(home: Household, name: Str) -> Card {
  home.parent.send(Server.activities.list(home.id)).first_where(it => it.name == name)
    else home.activity(name)
}

// A session only lasts 30 days, so Ann signs in afresh.
fn pass_days(edit home: Household, count: Int) {
  if count == 0 { return }
  wait(24h * count)
  home.parent = signed_in("Ann")
}

// Has each occasion recorded and answered on its day, and ends on the day that they count back
// from.
fn live_through(edit home: Household, mia: TestClient, occasions: [Done]) {
  var ago = occasions.map(it => it.ago).max() else 0
  for done in occasions.sorted_by(it => -it.ago) {
    pass_days(edit home, ago - done.ago)
    ago = done.ago
    activity = card(home, done.name)
    home.parent.send(home.recording(activity, 0, done.verdict))
    answer = done.said.map(opinion => mia.send(answering(activity, 0, opinion))).last()
    if (answer, done.reason) is (some(id), some(reason)) { mia.send(giving(activity, id, reason)) }
  }

  pass_days(edit home, ago)
}

fn agains(name: Str, days: [Int]) -> List<Done> { days.map(ago => Done { name, ago }) }

fn sent(home: Household, adult: TestClient) -> List<Text> {
  adult.send(Server.old_favorites.candidates(home.id)).map(it => Text(it.activity.name))
}

fn first_screen(home: Household, adult: TestClient) -> BrowserTab {
  adult.open_tab("/family/{home.id}")
}

fn names(tab: BrowserTab) -> List<Text> { tab.texts(css(".old-favorites b")) }

// All the words in the list, including its heading.
fn words(tab: BrowserTab) -> Text {
  tab.texts(css(".old-favorites :is(h2, b, small, .opinion, .words)")).join(" | ")
}

const zoo_alone =
  "Old favorites | Zoo | “Again” on 2 occasions | Last done 14 days ago | Latest answer: | Again"

test "every adult is reminded of an activity with two Agains, from 14 days after it was last done"
    with test_tabs {
  set_time_limit(120s)
  play(() => {
    var home = Household()
    mia = home.child()
    live_through(edit home, mia, agains("Zoo", [29, 13]))
    expect not first_screen(home, home.parent).screen().contains("Old favorites")

    pass_days(edit home, 1)
    for adult in [copy home.parent, home.adult("Di", :sitter), home.adult("Gran", :relative)] {
      tab = first_screen(home, adult)
      expect words(tab) == zoo_alone and tab.count(css(".old-favorites .picture")) == 1
      expect tab.texts(css(".old-favorites + .group :is(h2, b)")) == ["Favorites", "Zoo"]
      tab.click(css(".old-favorites a"))
      expect tab.address() == "/family/{home.id}/activities/{card(home, "Zoo").id}"
      expect tab.is_visible("Every answer that Mia has given (2)")
    }

    tablet = mia.open_tab("/me")
    expect tablet.texts(css("section.again b")) == ["Zoo"]
    expect not tablet.screen().contains("Old favorites")
  })
}

test "unasked answers don't count, and nor does an Again that the child went back on"
    with test_tabs {
  play(() => {
    var home = Household()
    mia = home.child()
    live_through(edit home, mia, [
      Done { name: "Pasta", ago: 5 },
      Done { name: "Pasta", ago: 0, said: [:again, :not_sure] },
      Done { name: "Train", ago: 0 },
    ])

    for _ in 0..3 {
      pass_days(edit home, 1)
      _ = mia.send(answering(card(home, "Train"), none, :again))
    }

    pass_days(edit home, 17)
    tab = first_screen(home, home.parent)
    expect tab.texts(css(".group.again b")) == ["Train"] and words(tab) == ""
  })
}

test "the first three are shown, and a new occasion takes one off until it's removed"
    with test_tabs {
  set_time_limit(120s)
  play(() => {
    var home = Household()
    mia = home.child()
    twice = agains("Zoo", [41, 40]) + agains("Train", [22, 20]) + agains("bath", [21, 20])
    live_through(edit home, mia, agains("Swimming", [17, 16, 15]) + twice)
    (di, tab) = (home.adult("Di", :sitter), first_screen(home, home.parent))
    expect names(tab) == ["Swimming", "Zoo", "bath"]
    expect words(tab).contains("Swimming | “Again” on 3 occasions | Last done 15 days ago")

    di.send(home.recording(card(home, "Zoo"), 0, :went_well))
    expect becomes_true(15s, () => names(tab) == ["Swimming", "bath", "Train"])
    newest = di.send(Server.diary.newest(home.id, none, 1)).entries[0]
    di.send(Server.diary.remove(home.id, Seen.of(newest)))
    expect becomes_true(15s, () => names(tab) == ["Swimming", "Zoo", "bath"])
  })
}

test "each has the child's latest answer and its reason, whatever the adults thought"
    with test_tabs {
  set_time_limit(120s)
  play(() => {
    var home = Household()
    mia = home.child()
    live_through(edit home, mia, [
      Done { name: "Playground", ago: 40, verdict: :went_well },
      Done { name: "Playground", ago: 30, verdict: :went_well },
      Done {
        name: "Playground",
        ago: 20,
        said: [:not_sure],
        reason: :too_busy,
        verdict: :went_well,
      },
      Done { name: "Pasta", ago: 50, verdict: :went_badly },
      Done { name: "Pasta", ago: 40, said: [:no_more], verdict: :went_badly },
      Done { name: "Pasta", ago: 30, reason: :tasty, verdict: :went_badly },
    ])

    expect words(first_screen(home, home.parent))
      == [
        "Old favorites",
        "Pasta | “Again” on 2 occasions | Last done 30 days ago | Latest answer: | Again | Tasty",
        "Playground | “Again” on 2 occasions | Last done 20 days ago | Latest answer: | Not sure",
        "Too busy",
      ].join(" | ")
  })
}

test "an occasion that wasn't answered is still the last done, but is no Again" with test_tabs {
  set_time_limit(120s)
  play(() => {
    var home = Household()
    mia = home.child()
    baths =
      [19, 18, 17, 16, 15].map(ago => Done { name: "Bath", ago, said: [], verdict: :went_well })
    zoo = agains("Zoo", [25, 15]) + [Done { name: "Zoo", ago: 0, said: [] }]
    live_through(edit home, mia, baths + zoo)
    mia.send(Server.questions.skip(card(home, "Zoo").id, days_ago(0)))
    pass_days(edit home, 5)
    expect words(first_screen(home, home.parent)) == ""
    pass_days(edit home, 9)
    expect words(first_screen(home, home.parent)) == zoo_alone
  })
}

test "days go by each adult's device, even on a screen that's left open" with test_tabs {
  set_time_limit(120s)
  play(() => {
    var home = Household()
    mia = home.child()
    live_through(edit home, mia, agains("Zoo", [22, 13]))
    wait(14h)
    expect "{Clock.now()}".starts_with("2027-03-23T23:0")
    _ = home.adult("Bo", :parent)
    (ann, bo) = (first_screen(home, home.parent), open_blank_tab())
    bo.set_time_zone("Asia/Tokyo")
    bo.visit("/family/{home.id}")
    sign_in_by_form(bo, "Bo", "a-password")
    expect words(ann) == "" and words(bo) == zoo_alone
    wait(1h + 1m)
    expect words(ann) == zoo_alone
  })
}

test "on a phone, a warning stays at the top, and nothing is cut off or overlaps" with test_tabs {
  set_time_limit(120s)
  long = each("Feeding the ducks at the big pond nearby", "W".repeat(40))
  play(() => {
    var home = Household()
    mia = home.child()
    pool = [Done { name: "Swimming", ago: 15, said: [:not_sure], reason: :it_hurt }]
    ducks = [Done { name: long, ago: 16 }, Done { name: long, ago: 15, reason: :something_else }]
    live_through(
      edit home,
      mia,
      agains("Zoo", [16, 14]) + agains("Swimming", [17, 16]) + pool + ducks,
    )
    phone = first_screen(home, home.parent)
    phone.resize(390, 700)
    expect long.char_count() == 40 and names(phone).size == 3 and names(phone).has(long)
    warning = phone.bounding_box(css("main > .warnings:first-child li"))
    expect warning.y >= 0.0 and warning.y + warning.height <= 350.0
    expect not phone.overflows_horizontally(css("html"))

    // Each part is inside one tile, and clear of every other part.
    tiles = phone.bounding_boxes(css(".old-favorites li"))
    parts = phone.bounding_boxes(css(".old-favorites :is(.picture, a, small, .opinion, .reason)"))
    expect tiles.all(it => it.x >= 0.0 and it.x + it.width <= 390.0)
    for part in parts {
      expect tiles.count(tile => is_inside(part, tile)) == 1
      expect parts.count(other => other.overlaps(part)) == 1
    }

    for i in 1..=3 {
      expect not phone.overflows_horizontally(css(".old-favorites li:nth-child({i}) > div"))
    }
  })
}

test "a latest answer of No more keeps an activity off, until the child gives another" {
  play(() => {
    var home = Household()
    mia = home.child()
    live_through(
      edit home,
      mia,
      agains("Zoo", [40, 30]) + [Done { name: "Zoo", ago: 20, said: [] }],
    )
    zoo = card(home, "Zoo")
    expect sent(home, home.parent) == ["Zoo"]
    _ = mia.send(answering(zoo, each(none, some(20)), :no_more))
    expect sent(home, home.parent).is_empty()

    latest = each(Opinion.again, :not_sure)
    _ = mia.send(answering(zoo, none, latest))
    expect home.parent.send(Server.old_favorites.candidates(home.id))
      == [Candidate { activity: zoo, agains: 2, last_done: days_ago(20), latest, reason: none }]
  })
}

test "a full tie is in alphabetical order, whatever its capitals, spaces or accents" {
  play(() => {
    var home = Household()
    names: [Str] = [" Zoo", "Farm", "Éclairs", "bath"]
    mia = home.child()
    live_through(edit home, mia, names.flat_map(name => agains(name, [1, 0])))
    expect sent(home, home.parent) == ["bath", "Éclairs", "Farm", " Zoo"]
  })
}

test "the child, a stranger and a sitter who has been removed are refused the old favorites" {
  play(() => {
    var home = Household()
    mia = home.child()
    live_through(edit home, mia, agains("Zoo", [30, 14]))
    (di, bob) = (home.adult("Di", :sitter), Household("Bob", "Leo").parent)
    expect sent(home, di) == ["Zoo"]
    home.parent.send(Server.people.remove(home.id, home.id_of("Di")))
    expect sent(home, mia) fails e and e.kind is :forbidden
    expect sent(home, bob) fails e and e.kind is :not_found
    expect sent(home, di) fails e and e.kind is :not_found
    expect sent(home, anonymous()) fails e and e.kind is :signed_out
  })
}
