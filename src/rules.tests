// These tests break each rule on purpose. The mutations never do, so nothing else would notice if a
// rule were weakened or removed.
import time
import server/private_rows { Private }
import server/saved_state
import ../share/impressions { Impression, Verdict }
import ../share/opinions { Opinion }
import ../share/reason_kinds { Standard }
import ../share/roles { Role }
import ./state {
  Activity, Answer, Family, GivenReason, Invitation, Member, Occasion, OwnReason, SavedImpression,
  Warning,
}

const monday = time.Date { year: 2027, month: 3, day: 1 }
const sunday = time.Date { year: 2027, month: 2, day: 28 }

// Mia's family, whose id is "f". Ann is her parent and Sam is her sitter. Mal is a stranger.
// Sam took her to the park on Sunday and Monday, and she has answered about Sunday, and said why.
fn sample() -> State {
  var db = State {}
  for adult in ["ann", "sam", "mal"] { db.names.put(adult, "Someone") }
  db.families.put("f", Family { child_name: "Mia" })
  put_member(edit db, "ann", :parent)
  accept(edit db, "sam", :sitter, "used")
  accept(edit db, "mia", :child, "used too")
  db.invitations.put(("f", "device"), invitation("ann", :child, 1h))
  db.invitations.put(("f", "open"), invitation("ann", :sitter, 1h))
  db.invitations.put(("f", "expired"), invitation("ann", :sitter, 0s))
  db.invitations.put(("f", "orphaned"), invitation("gone", :sitter, 1h))
  db.activities.put(("f", "park"), activity("Park"))
  db.occasions.put(("f", "park", monday), Occasion {
    recorded_by: "sam",
    recorded_at: Moment.epoch(),
  })

  put_impression(edit db, "sam", monday, :went_well)
  db.occasions.put(("f", "park", sunday), Occasion {
    recorded_by: "sam",
    recorded_at: Moment.epoch(),
  })

  put_impression(edit db, "sam", sunday, :went_well)
  put_answer(edit db, "1", :no_more)
  put_reason(edit db, "1", 1, :it_hurt)
  db
}

fn put_answer(edit db: State, id: Str, opinion: Opinion) {
  db.answers.put(("f", "park", id), Private("f", Answer {
    opinion,
    day: sunday,
    at: Moment.epoch(),
  }))
}

fn put_reason(edit db: State, answer: Str, number: Int, reason: Standard) {
  given = GivenReason { reason: :standard(reason), at: Moment.epoch() }
  db.reasons.put(("f", "park", answer, number), Private("f", given))
}

fn put_impression(
  edit db: State,
  adult: Str,
  day: time.Date,
  verdict: Verdict,
  is_late: Bool = false,
) {
  saved = SavedImpression { impression: Impression { verdict }, is_late }
  db.impressions.put(("f", "park", day, adult), Private("f", saved))
}

fn invitation(made_by: Str, role: Role, time_left: Duration) -> Invitation {
  code = "{made_by} {role.name} {time_left}"
  Invitation { code, for_whom: "Someone", role, made_by, expires: Moment.epoch() + time_left }
}

fn accept(edit db: State, account: Str, role: Role, id: Str) {
  invited_by = db.invitations.get(("f", id))?.made_by
  member = Member { role, joined_at: Moment.epoch(), invitation: id, invited_by }
  db.people.put(("f", account), member)
  db.invitations.remove(("f", id))
}

fn activity(name: state.ActivityName) -> Activity {
  Activity { name, kind: :outing, symbol: :star }
}

fn put_member(edit db: State, account: Str, role: Role) {
  db.people.put(("f", account), Member { role, joined_at: Moment.epoch() })
}

fn is_allowed(user: Str, make_edit: fn(edit State)) -> Bool {
  is_allowed_after(sample(), user, make_edit)
}

fn is_allowed_after(before: State, user: Str, make_edit: fn(edit State)) -> Bool {
  var after = copy before, tx = saved_state.fake_tx(user, Moment.epoch())
  make_edit(edit after)
  saved_state.run_rules(before, after, edit tx)
  tx.broken_rule is none
}

test "nobody sets someone else's name" {
  expect is_allowed("bea", db => db.names.put("bea", "Bea"))
  expect not is_allowed("sam", db => db.names.put(each("ann", "bea"), "Bea"))
}

test "only parents manage a family" {
  user = each("ann", "sam", "mal")
  expect is_allowed(user, db => db.families.put("f", Family { child_name: "M" })) == (user == "ann")
  made = invitation(user, :relative, 1h)
  expect is_allowed(user, db => db.invitations.put(("f", "new"), made)) == (user == "ann")
  expect is_allowed(user, db => db.activities.put(("f", "new"), activity("Zoo"))) == (user == "ann")
  expect is_allowed(user, db => db.invitations.remove(("f", "open"))) == (user == "ann")
}

test "a family isn't deleted while anyone is in it" {
  expect not is_allowed("ann", db => db.families.remove("f"))
}

test "nobody gets in uninvited" {
  expect not is_allowed(each("mal", "ann"), db => put_member(edit db, "mal", :parent))
  expect not is_allowed("sam", db => put_member(edit db, "sam", :parent))

  expect is_allowed("mal", db => accept(edit db, "mal", :sitter, "open"))
  expect not is_allowed("mal", db => accept(edit db, "mal", :parent, "open"))
  dead = each("expired", "orphaned", "made up")
  expect not is_allowed("mal", db => accept(edit db, "mal", :sitter, dead))
}

test "an adult is never the child" {
  user = each("new tablet", "mal")
  is_replaced = is_allowed(user, db => {
    db.people.remove(("f", "mia"))
    accept(edit db, user, :child, "device")
  })

  expect is_replaced == (user == "new tablet")
  expect not is_allowed("new tablet", db => accept(edit db, "new tablet", :sitter, "open"))
  expect not is_allowed("mia", db => db.names.put("mia", "Mia"))
}

test "a child's account is in one family" {
  account = each("mia", "new tablet")
  var before = sample()
  before.people.put(("g", "mal"), Member { role: :parent, joined_at: Moment.epoch() })
  before.invitations.put(("g", "device"), invitation("mal", :child, 1h))
  is_set_up = is_allowed_after(before, account, db => {
    db.people.put(("g", account), Member {
      role: :child,
      joined_at: Moment.epoch(),
      invitation: "device",
      invited_by: "mal",
    })

    db.invitations.remove(("g", "device"))
  })

  expect is_set_up == (account == "new tablet")
}

test "a child has one account at a time" {
  role = each(Role.child, :parent)
  expect sample().people.has_conflict(("f", "second"), Member { role, joined_at: Moment.epoch() })
    == (role == :child)
}

test "only a parent removes someone else" {
  expect is_allowed(each("ann", "sam"), db => db.people.remove(("f", "sam")))
  expect not is_allowed("mal", db => db.people.remove(("f", "sam")))
}

test "the parent who started a family can only leave by themselves" {
  user = each("ann", "bob")
  var before = sample()
  accept(edit before, "bob", :parent, "used as well")
  expect is_allowed_after(before, user, db => db.people.remove(("f", "ann"))) == (user == "ann")
}

test "a family always has a parent" {
  expect not is_allowed("ann", db => db.people.remove(("f", "ann")))
}

test "a device goes with the parent who set it up" {
  (user, set_up_by, is_shut_out) = (each("ann", "bob"), each("ann", "bob"), each(false, true))
  var before = sample()
  accept(edit before, "bob", :parent, "used as well")
  _ = before.people.update(("f", "mia"), device => { device.invited_by = set_up_by })
  is_removed = is_allowed_after(before, user, db => {
    db.people.remove(("f", "bob"))
    if is_shut_out { db.people.remove(("f", "mia")) }
  })

  expect is_removed == (is_shut_out or set_up_by == "ann")
}

test "a device can't be put down to another parent" {
  expect not is_allowed("new tablet", db => {
    db.people.remove(("f", "mia"))
    accept(edit db, "new tablet", :child, "device")
    _ = db.people.update(("f", "new tablet"), device => { device.invited_by = "bob" })
  })
}

test "an adult records only their own impression" {
  expect is_allowed("sam", db => put_impression(edit db, "sam", monday, :so_so))
  expect not is_allowed("ann", db => put_impression(edit db, "sam", monday, :so_so))
  expect not is_allowed("ann", db => db.impressions.remove(("f", "park", monday, "sam")))
  expect not is_allowed(
    "sam",
    db => put_impression(edit db, "sam", sunday, :so_so, each(false, true)),
  )
  outsider = each("mal", "mia")
  expect not is_allowed(outsider, db => put_impression(edit db, outsider, monday, :so_so))
}

test "only a parent removes someone else's impression" {
  (user, other) = each(("ann", "sam"), ("sam", "ann"))
  var before = sample()
  put_impression(edit before, "ann", monday, :went_badly)
  is_removed = is_allowed_after(before, user, db => {
    db.occasions.remove(("f", "park", monday))
    db.impressions.remove(("f", "park", monday, other))
  })

  expect is_removed == (user == "ann")
}

test "an impression is late just when the child had answered" {
  (day, is_late) = (each(sunday, monday), each(false, true))
  expect is_allowed("ann", db => put_impression(edit db, "ann", day, :so_so, is_late))
    == (is_late == (day == sunday))
}

test "nobody changes what the record is about" {
  expect not is_allowed("ann", db => db.activities.put(("f", "park"), activity("Zoo")))
  expect not is_allowed("ann", db => db.activities.remove(("f", "park")))
  expect is_allowed("ann", db => db.occasions.remove(("f", "park", monday)))
  expect not is_allowed("ann", db => db.occasions.remove(("f", "park", sunday)))
}

test "only the child answers or skips" {
  user = each("mia", "ann", "sam", "mal", "")
  expect is_allowed(user, db => put_answer(edit db, "2", :again)) == (user == "mia")
  expect is_allowed(user, db => db.skips.put(("f", "park", monday), Moment.epoch()))
    == (user == "mia")
  expect is_allowed(user, db => db.skips_by_name.put(("f", "park", monday), Moment.epoch()))
    == (user == "mia")
}

test "nobody removes a skip" {
  var before = sample()
  before.skips.put(("f", "park", monday), Moment.epoch())
  before.skips_by_name.put(("f", "park", monday), Moment.epoch())
  is_by_name = each(false, true)
  expect not is_allowed_after(before, each("ann", "sam"), db => {
    db.occasions.remove(("f", "park", monday))
    if is_by_name {
      db.skips_by_name.remove(("f", "park", monday))
    } else {
      db.skips.remove(("f", "park", monday))
    }
  })
}

test "nobody edits or removes an answer" {
  user = each("mia", "ann")
  expect not is_allowed(user, db => put_answer(edit db, "1", :again))
  expect not is_allowed(user, db => db.answers.remove(("f", "park", "1")))
}

test "a new answer is the latest" {
  expect is_allowed("mia", db => put_answer(edit db, "2", :again))
  expect not is_allowed("mia", db => put_answer(edit db, "0", :again))
}

test "only the child gives a reason, for a saved answer, and it goes last" {
  user = each("mia", "ann", "sam", "mal", "")
  expect is_allowed(user, db => put_reason(edit db, "1", 2, :fun)) == (user == "mia")
  expect not is_allowed("mia", db => put_reason(edit db, "2", 1, :fun))
  expect not is_allowed("mia", db => put_reason(edit db, "1", 0, :fun))
}

test "nobody edits, removes or moves a reason" {
  user = each("mia", "ann")
  var before = sample()
  put_answer(edit before, "2", :again)
  expect not is_allowed(user, db => put_reason(edit db, "1", 1, :fun))
  expect not is_allowed(user, db => db.reasons.remove(("f", "park", "1", 1)))
  expect not is_allowed_after(before, user, db => {
    db.reasons.remove(("f", "park", "1", 1))
    put_reason(edit db, "2", 1, :it_hurt)
  })
}

const dogs = OwnReason { words: "Dogs", symbol: :dog, place: 0 }

test "only parents keep a family's own reasons" {
  user = each("ann", "sam", "mia", "mal")
  expect is_allowed(user, db => db.own_reasons.put(("f", "d"), dogs)) == (user == "ann")
}

test "a family's own reason keeps its words and its place" {
  var before = sample()
  before.own_reasons.put(("f", "d"), dogs)
  (changed, is_fair) = each(
    (OwnReason { ..dogs, symbol: :star, is_put_away: true }, true),
    (OwnReason { ..dogs, words: "Cats" }, false),
    (OwnReason { ..dogs, place: 1 }, false),
  )

  expect is_allowed_after(before, "ann", db => db.own_reasons.put(("f", "d"), changed)) == is_fair
  expect not is_allowed_after(before, "ann", db => db.own_reasons.remove(("f", "d")))
  expect before.own_reasons.has_conflict(("f", "twin"), dogs)
}

fn put_warning(edit db: State, parent: Str, reason: Standard) {
  warning = Warning { activity: "park", answer: "1", reason, at: Moment.epoch() }
  db.warnings.put(("f", parent, "w"), Private("f", warning))
}

test "only the child puts up a warning, and only for a parent" {
  (user, warned) = (each("mia", "ann", "sam"), each("ann", "sam", "mal"))
  expect is_allowed(user, db => put_warning(edit db, warned, :it_hurt))
    == (user == "mia" and warned == "ann")
}

test "nobody else clears a parent's warning, and nobody edits it" {
  user = each("ann", "bob", "sam", "mia", "")
  var before = sample()
  accept(edit before, "bob", :parent, "used as well")
  put_warning(edit before, "bob", :it_hurt)
  expect is_allowed_after(before, user, db => db.warnings.remove(("f", "bob", "w")))
    == (user == "bob")
  expect not is_allowed_after(before, user, db => put_warning(edit db, "bob", :scary))
}

test "only its adults keep a family's diary" {
  user = each("sam", "mia", "mal")
  expect is_allowed(user, db => db.occasions.remove(("f", "park", monday))) == (user == "sam")
  own = Occasion { recorded_by: user, recorded_at: Moment.epoch() }
  expect is_allowed(user, db => db.occasions.put(("f", "zoo", monday), own)) == (user == "sam")
}

test "only a parent removes someone else's occasion" {
  user = each("ann", "sam", "bea")
  var before = sample()
  put_member(edit before, "bea", :relative)
  expect is_allowed_after(before, user, db => db.occasions.remove(("f", "park", monday)))
    == (user != "bea")
  as_sam = Occasion { recorded_by: "sam", recorded_at: Moment.epoch() }
  expect is_allowed_after(before, user, db => db.occasions.put(("f", "zoo", monday), as_sam))
    == (user == "sam")
}
