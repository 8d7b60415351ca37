// Who may do what. Every query and mutation about a family begins by asking for a Viewer, and gets
// its rows through that.
import calls
import settings { Given }
import time { Date }
import server/backend { User }
import server/members { Members }
import server/private_rows { Private, Reader }
import ../share/opinions { Opinion }
import ../share/reason_kinds { Reason }
import ../share/roles { Role }
import ./codes
import ./saved_answers
import ./starters { Starters }
import ./state {
  Activity, Answer, GivenReason, Invitation, Member, Occasion, OccasionKey, OwnReason, Photo,
  SavedImpression, State, Warning,
}

pub type Action = see_photos | answer | see_record | record | leave | manage

// Gives the reason that a role may not do something, or none if it may. The first match wins.
table refusal(role: Role, action: Action) -> Str? {
  _       | :see_photos                      => none
  :child  | :answer                          => none
  _       | :answer                          => "Only the child can do that, on their own device."
  :child  | _                                => "That part is for the grown-ups."
  :parent | :manage                          => none
  _       | :manage                          => "Only a parent can do that."
  _       | :see_record or :record or :leave => none
}

// The table of roles in NOTES.md.
spec fn is_meant_for(action: Action, role: Role) -> Bool {
  match action {
    :see_photos => true
    :answer => role == :child
    :see_record | :record | :leave => role != :child
    :manage => role == :parent
  }
}

// Someone who is in a family. Only `viewer` makes one, so no export can skip the check.
pub check Viewer { pub readonly id: Text, pub readonly family: Text, role: Role, reader: Reader }

// A stranger gets this whether or not the thing that they asked for exists.
const not_a_member = "You aren't in this family."

pub fn viewer(db: State, user: User, family: Str, action: Action) -> Viewer {
  claim succeeds == (db.role_of(family, user.id) is some(theirs) and is_meant_for(action, theirs))
  claim if succeeds {
    result.id == user.id
      and result.family == family
      and db.role_of(family, user.id) == result.role
      and result.reader.owner == family
  }

  role = db.role_of(family, user.id) else fail calls.not_found(not_a_member)
  if refusal(role, action) is some(reason) { fail calls.forbidden(reason) }
  Viewer { id: user.id, family, role, reader: private_rows.read_as(family) }
}

// The child's calls don't name a family, since their account is in just one.
pub fn child(db: State, user: User) -> Viewer {
  claim every home: Text {
    if is_child_of(db, user, home) { succeeds and result.family == home }
  }

  keys = db.people.all_with_key(it => it.account, user.id).keys()
  (family, _) = keys.first() else fail calls.forbidden("This device isn't set up for a child.")
  viewer(db, user, family, :answer)
}

// For claims. `check_may_become` keeps a child's account to one family.
pub spec fn is_child_of(db: State, user: User, family: Str) -> Bool {
  db.people.row((family, user.id))?.role == :child
    and every other: Text { other == family or db.people.row((other, user.id)) is none }
}

// The page is sent these answers, so that it offers only what the server would allow.
pub fn Viewer.may(self, action: Action) -> Bool { refusal(@role, action) is none }

// ## Who is at a browser

// A `spare_device` has a child's account that's in no family, because it has been shut out or its
// set-up wasn't finished. So it's neither the child nor an adult.
pub type Presence = visitor | adult | child | spare_device

// `name` is the adult's or the child's, and the others have none.
pub data Me { kind: Presence, name: Text = "" }

pub fn who_is(db: State, user: User) -> Me {
  if memberships(db, user).first_where(it => it.role == :child) is some(membership) {
    return Me { kind: :child, name: membership.child_name }
  }

  Me { kind: if db.is_adult(user.id) { :adult } else { :spare_device }, name: db.name_of(user.id) }
}

// ## Families and people

pub data Membership { key family: Text, child_name: Text, role: Role }

pub fn memberships(db: State, user: User) -> List<Membership> {
  db.people.all_with_key(it => it.account, user.id).to_list().map(((key, member)) => {
    Membership { family: key.0, child_name: db.child_name(key.0), role: member.role }
  })
}

// In the order that they joined.
pub fn Viewer.members(self, db: State) -> List<((Text, Text), Member)> {
  db.people.all().under(@family).to_list().sorted_by(((_, member)) => member.joined_at)
}

// Whoever started the record can only leave by themselves, so that an invitation which falls into
// the wrong hands can't cost them the record.
pub fn Viewer.may_remove(self, account: Str, member: Member) -> Bool {
  if account == @id { @may(:leave) } else { @may(:manage) and member.invitation is not none }
}

pub fn check_may_start(user: User, accounts: Members) {
  if not Given<Starters>.get().include(accounts, user.id) {
    fail calls.forbidden("You can't start a record on this server. Ask a parent for an invitation.")
  }
}

// ## Invitations

// The ones that are still open. Only parents see them.
pub fn Viewer.invitations(self, db: State, now: Moment) -> List<((Text, Text), Invitation)> {
  if not @may(:manage) { return [] }
  db.invitations.all().under(@family).to_list().filter(((_, open)) => now < open.expires)
}

// Only its maker sees a code, so a parent who is removed knows none that still works.
pub fn Viewer.code_of(self, open: Invitation) -> Text? {
  if open.made_by == @id { open.code } else { none }
}

// Anyone who has a code may see its invitation. This returns that with its key.
pub fn find_invitation(db: State, code: Str, now: Moment) -> ((Text, Text), Invitation)? {
  (key, found) = try db.invitations.find(it => it.code, codes.normalized(code))
  is_open = now < found.expires and db.role_of(key.0, found.made_by) == :parent
  if is_open { (key, found) } else { none }
}

pub fn invitation(db: State, code: Str, now: Moment) -> ((Text, Text), Invitation) {
  find_invitation(db, code, now) else fail calls.not_found(
    "That code doesn't work. It may be mistyped, used already or over a week old."
  )
}

// Refuses an account that's the wrong kind for a role. A child's account is in one family at most.
pub fn check_may_become(db: State, user: User, role: Role) {
  if db.is_adult(user.id) {
    if role == :child {
      fail calls.forbidden("That code is for the child's own device.")
    }
  } else if role != :child {
    fail calls.forbidden("This device has a child's account, and that needs an adult's.")
  } else if db.people.count_by(it => it.account, user.id) > 0 {
    fail calls.forbidden("This browser already has another child's account. Use a different one.")
  }
}

// ## The record

pub fn Viewer.activities(self, db: State) -> List<((Text, Text), Activity)> {
  db.activities.all().under(@family).to_list()
}

pub fn Viewer.activity(self, db: State, id: Str) -> Activity {
  db.activities.get((@family, id)) else fail calls.not_found("That activity has been removed.")
}

// Oldest first, including those that are put away.
pub fn Viewer.own_reasons(self, db: State) -> List<((Text, Text), OwnReason)> {
  db.own_reasons.all().under(@family).to_list()
}

pub fn Viewer.own_reason(self, db: State, id: Str) -> OwnReason {
  db.own_reasons.get((@family, id))
    else fail calls.not_found("That isn't one of this family's own reasons.")
}

pub fn photo(db: State, user: User, id: Str) -> Photo {
  if db.own_reasons.find(it => it.photo, id) is some(((home, reason), _)) {
    return viewer(db, user, home, :see_photos).own_reason(db, reason).photo
      else panic("it was found by its photo")
  }

  ((family, activity), _) =
    db.activities.find(it => it.photo, id) else fail calls.not_found(not_a_member)
  viewer(db, user, family, :see_photos).activity(db, activity).photo
    else panic("it was found by its photo")
}

// Oldest first.
pub fn Viewer.occasions(self, db: State) -> List<(OccasionKey, Occasion)> {
  all = db.occasions.all().under(@family).to_list()
  all.sorted_by(((key, occasion)) => (key.2, occasion.recorded_at))
}

pub fn Viewer.occasion(self, db: State, activity: Str, day: Date) -> Occasion {
  db.occasions.get((@family, activity, day))
    else fail calls.not_found("That's no longer in the diary.")
}

// The latest day that an activity has in the diary.
pub fn Viewer.last_done(self, db: State, activity: Str) -> Date? {
  claim every day: Date {
    if db.occasions.row((@family, activity, day)) is not none {
      result is some(last) and day <= last
    }
  }

  claim if result is some(last) { db.occasions.row((@family, activity, last)) is not none }

  db.occasions.all().under((@family, activity)).reversed().limit(1).keys().first()?.2
}

pub fn Viewer.may_remove_occasion(self, occasion: Occasion) -> Bool {
  @may(:manage) or occasion.recorded_by == @id
}

// Removing an occasion takes all of its impressions, and only a parent may remove someone else's.
pub fn Viewer.may_remove_impressions(self, db: State, activity: Str, day: Date) -> Bool {
  @may(:manage) or @impressions(db, activity, day).all(((adult, _)) => adult == @id)
}

// Gives each with its adult's id. The child gets none, so that they aren't led.
pub fn Viewer.impressions(
  self,
  db: State,
  activity: Str,
  day: Date,
) -> List<(Text, SavedImpression)> {
  claim if @role == :child { result.is_empty() }

  if not @may(:see_record) { return [] }
  db.impressions.all()
    .under((@family, activity, day))
    .to_list()
    .map(((key, row)) => (key.3, @open(row)))
}

// In the order that they were given.
pub fn Viewer.answers(self, db: State, activity: Str) -> List<Answer> {
  claim every one: Answer {
    result.has(one) == any id: Text { saved_answers.answer(db, @family, activity, id) == one }
  }

  claim every opinion: Opinion {
    (result.last()?.opinion == opinion) == saved_answers.is_latest(db, @family, activity, opinion)
  }

  claim every day: Date {
    every opinion: Opinion {
      (result.last_where(it => it.day == day)?.opinion == opinion)
        == saved_answers.is_last_word(db, @family, activity, day, opinion)
    }
  }

  var given = List<Answer>()
  spec var latest_on = SpecMap<Date, Text>()
  spec var latest: Text = ""
  for row in db.answers.all().under((@family, activity)) {
    // The list has just the answers that have been passed, and ends with their greatest id.
    invariant every one in given {
      any id: Text { saved_answers.answer(db, @family, activity, id) == one }
    }

    invariant given.is_empty()
      or saved_answers.answer(db, @family, activity, latest) == given.last()
    invariant every id: Text {
      if saved_answers.answer(db, @family, activity, id) is some(one) {
        if _rest.rows_left().has((@family, activity, id)) {
          given.is_empty() or latest <= id
        } else {
          given.has(one) and id <= latest
        }
      }
    }

    // The same goes for each occasion's answers, whose greatest id so far is in `latest_on`.
    invariant every day: Date {
      given.last_where(it => it.day == day) == match latest_on.get(day) {
        some(id) => saved_answers.answer(db, @family, activity, id)
        none => none
      }
    }

    invariant every day: Date {
      if latest_on.get(day) is some(id) {
        saved_answers.answer(db, @family, activity, id)?.day == day
          and id <= latest
          and not given.is_empty()
      }
    }

    invariant every id: Text {
      if saved_answers.answer(db, @family, activity, id)?.day is some(day)
          and not _rest.rows_left().has((@family, activity, id)) {
        latest_on.get(day) is some(last) and id <= last
      }
    }

    given.push(@open(row.value()))
    prove row.key().0 == @family and row.key().1 == activity
    prove given.size == 1 or latest <= row.key().2
    spec latest = row.key().2
    if given.last()?.day is some(day) {
      spec latest_on = latest_on.with_entry(day, latest)
    }

    prove saved_answers.answer(db, @family, activity, latest) == given.last()
  }

  given
}

// The child's last word on one occasion.
pub fn Viewer.opinion_on(self, db: State, activity: Str, day: Date) -> Opinion? {
  claim every opinion: Opinion {
    (result == opinion) == saved_answers.is_last_word(db, @family, activity, day, opinion)
  }

  rows = db.answers.all_with_key(it => it.occasion, (@family, activity, day)).to_list()

  // The same steps as in `answers`, for a walk through the index.
  prove every (key, _) in rows { key.0 == @family and key.1 == activity }
  prove every i in 0..rows.size {
    saved_answers.answer(db, @family, activity, rows[i].0.2)?.day == day
  }

  prove every i in 0..rows.size { rows[i].0.2 <= rows[rows.size - 1].0.2 }
  prove every id: Text {
    if saved_answers.answer(db, @family, activity, id)?.day == day {
      any i in 0..rows.size { rows[i].0.2 == id }
    }
  }

  (_, last) = try rows.last()
  @open(last).opinion
}

// The last that was pressed for one answer.
pub fn Viewer.reason_for(self, db: State, activity: Str, answer: Str) -> Reason? {
  claim every reason: Reason {
    (result == reason) == saved_answers.is_reason(db, @family, activity, answer, reason)
  }

  newest = db.reasons.all().under((@family, activity, answer)).reversed().limit(1).to_list()
  prove every number: Int {
    if db.reasons.row((@family, activity, answer, number)) is not none {
      newest.size > 0 and number <= newest[0].0.3
    }
  }

  (key, row) = try newest.first()
  reason = copy @open(row).reason
  prove saved_answers.pressed(db, @family, activity, answer, key.3) == reason
  reason
}

// In the order that they were pressed.
pub fn Viewer.reasons(self, db: State, activity: Str, answer: Str) -> List<GivenReason> {
  db.reasons.all().under((@family, activity, answer)).values().map(row => @open(row))
}

// Like `answers`, with the ids that their reasons go by.
pub fn Viewer.answers_with_ids(self, db: State, activity: Str) -> List<(Text, Answer)> {
  db.answers.all().under((@family, activity)).to_list().map(((key, row)) => (key.2, @open(row)))
}

pub fn Viewer.answer_id_on(self, db: State, activity: Str, day: Date) -> Text? {
  db.answers.all_with_key(it => it.occasion, (@family, activity, day)).keys().last()?.2
}

pub fn Viewer.latest_answer_id(self, db: State, activity: Str) -> Text? {
  claim every other: Text {
    if db.answers.row((@family, activity, other)) is not none { result is some(id) and other <= id }
  }

  claim if result is some(id) { db.answers.row((@family, activity, id)) is not none }

  db.answers.all().under((@family, activity)).reversed().limit(1).keys().first()?.2
}

// Their own, newest first, with their ids. Only parents have any.
pub fn Viewer.warnings(self, db: State) -> List<(Text, Warning)> {
  if not @may(:manage) { return [] }
  db.warnings.all()
    .under((@family, @id))
    .reversed()
    .to_list()
    .map(((key, row)) => (key.2, @open(row)))
}

fn Viewer.open<T: Copy + Owned>(self, row: Private<T>) -> T {
  row.read(@reader) else panic("a row is owned by the family in its key")
}
