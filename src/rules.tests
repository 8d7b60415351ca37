// These tests break each rule on purpose. The mutations never do, so nothing else would notice if a
// rule were weakened or removed.
import server/saved_state
import ../share/roles { Role }
import ./state { Family, Member }

// Mia's family, whose id is "f". Ann is her parent and Sam is her sitter. Mal is a stranger.
fn sample() -> State {
  var db = State {}
  for adult in ["ann", "sam", "mal"] { db.names.put(adult, "Someone") }
  db.families.put("f", Family { child_name: "Mia" })
  put_member(edit db, "ann", :parent)
  put_member(edit db, "sam", :sitter)
  db
}

fn put_member(edit db: State, account: Str, role: Role) {
  db.people.put(("f", account), Member { role, joined_at: Moment.epoch() })
}

fn is_allowed(user: Str, make_edit: fn(edit State)) -> Bool {
  before = sample()
  var after = copy before, tx = saved_state.fake_tx(user, Moment.epoch())
  make_edit(edit after)
  saved_state.run_rules(before, after, edit tx)
  tx.broken_rule is none
}

test "nobody sets someone else's name" {
  expect is_allowed("ann", db => db.names.put("ann", "Ann"))
  expect not is_allowed("sam", db => db.names.put("ann", "Ann"))
}

test "only parents manage a family" {
  user = each("ann", "sam", "mal")
  expect is_allowed(user, db => db.families.put("f", Family { child_name: "M" })) == (user == "ann")
}

test "nobody gets in uninvited" {
  expect not is_allowed(each("mal", "ann"), db => put_member(edit db, "mal", :parent))
  expect not is_allowed("sam", db => put_member(edit db, "sam", :parent))
}
