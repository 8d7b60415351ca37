// Who may do what. Every query and mutation about a family begins by asking for a Viewer, and gets
// its rows through that, by the methods in record.stet and record_answers.stet. Those are parts of
// this module, so that no other can open a private row.
import calls
import settings { Given }
import time { Date }
import server/backend { User }
import server/members { Members }
import server/private_rows { Private, Reader }
import ../share/opinions { Opinion }
import ../share/reason_kinds { Reason }
import ../share/roles { Role }
import ./codes
import ./saved_answers
import ./starters { Starters }
import ./state {
  Activity, Answer, GivenReason, Invitation, Member, Occasion, OccasionKey, OwnReason, Photo,
  SavedImpression, State, Warning,
}

part record, record_answers

pub type Action = see_photos | answer | see_record | record | leave | manage

// Gives the reason that a role may not do something, or none if it may. The first match wins.
table refusal(role: Role, action: Action) -> Str? {
  _       | :see_photos                      => none
  :child  | :answer                          => none
  _       | :answer                          => "Only the child can do that, on their own device."
  :child  | _                                => "That part is for the grown-ups."
  :parent | :manage                          => none
  _       | :manage                          => "Only a parent can do that."
  _       | :see_record or :record or :leave => none
}

// The table of roles in NOTES.md.
spec fn is_meant_for(action: Action, role: Role) -> Bool {
  match action {
    :see_photos => true
    :answer => role == :child
    :see_record | :record | :leave => role != :child
    :manage => role == :parent
  }
}

// Someone who is in a family. Only `viewer` makes one, so no export can skip the check.
pub check Viewer { pub readonly id: Text, pub readonly family: Text, role: Role, reader: Reader }

// A stranger gets this whether or not the thing that they asked for exists.
const not_a_member = "You aren't in this family."

pub fn viewer(db: State, user: User, family: Str, action: Action) -> Viewer {
  claim succeeds == (db.role_of(family, user.id) is some(theirs) and is_meant_for(action, theirs))
  claim if succeeds {
    result.id == user.id
      and result.family == family
      and db.role_of(family, user.id) == result.role
      and result.reader.owner == family
  }

  role = db.role_of(family, user.id) else fail calls.not_found(not_a_member)
  if refusal(role, action) is some(reason) { fail calls.forbidden(reason) }
  Viewer { id: user.id, family, role, reader: private_rows.read_as(family) }
}

// The child's calls don't name a family, since their account is in just one.
pub fn child(db: State, user: User) -> Viewer {
  claim every home: Text {
    if is_child_of(db, user, home) { succeeds and result.family == home }
  }

  keys = db.people.all_with_key(it => it.account, user.id).keys()
  (family, _) = keys.first() else fail calls.forbidden("This device isn't set up for a child.")
  viewer(db, user, family, :answer)
}

// For claims. `check_may_become` keeps a child's account to one family.
pub spec fn is_child_of(db: State, user: User, family: Str) -> Bool {
  db.people.row((family, user.id))?.role == :child
    and every other: Text { other == family or db.people.row((other, user.id)) is none }
}

// The page is sent these answers, so that it offers only what the server would allow.
pub fn Viewer.may(self, action: Action) -> Bool { refusal(@role, action) is none }

// ## Who is at a browser

// A `spare_device` has a child's account that's in no family, because it has been shut out or its
// set-up wasn't finished. So it's neither the child nor an adult.
pub type Presence = visitor | adult | child | spare_device

// `name` is the adult's or the child's, and the others have none.
pub data Me { kind: Presence, name: Text = "" }

pub fn who_is(db: State, user: User) -> Me {
  if memberships(db, user).first_where(it => it.role == :child) is some(membership) {
    return Me { kind: :child, name: membership.child_name }
  }

  Me { kind: if db.is_adult(user.id) { :adult } else { :spare_device }, name: db.name_of(user.id) }
}

// ## Families and people

pub data Membership { key family: Text, child_name: Text, role: Role }

pub fn memberships(db: State, user: User) -> List<Membership> {
  db.people.all_with_key(it => it.account, user.id).to_list().map(((key, member)) => {
    Membership { family: key.0, child_name: db.child_name(key.0), role: member.role }
  })
}

// In the order that they joined.
pub fn Viewer.members(self, db: State) -> List<((Text, Text), Member)> {
  db.people.all().under(@family).to_list().sorted_by(((_, member)) => member.joined_at)
}

// Whoever started the record can only leave by themselves, so that an invitation which falls into
// the wrong hands can't cost them the record.
pub fn Viewer.may_remove(self, account: Str, member: Member) -> Bool {
  if account == @id { @may(:leave) } else { @may(:manage) and member.invitation is not none }
}

pub fn check_may_start(user: User, accounts: Members) {
  if not Given<Starters>.get().include(accounts, user.id) {
    fail calls.forbidden("You can't start a record on this server. Ask a parent for an invitation.")
  }
}

// ## Invitations

// The ones that are still open. Only parents see them.
pub fn Viewer.invitations(self, db: State, now: Moment) -> List<((Text, Text), Invitation)> {
  if not @may(:manage) { return [] }
  db.invitations.all().under(@family).to_list().filter(((_, open)) => now < open.expires)
}

// Only its maker sees a code, so a parent who is removed knows none that still works.
pub fn Viewer.code_of(self, open: Invitation) -> Text? {
  if open.made_by == @id { open.code } else { none }
}

// Anyone who has a code may see its invitation. This returns that with its key.
pub fn find_invitation(db: State, code: Str, now: Moment) -> ((Text, Text), Invitation)? {
  (key, found) = try db.invitations.find(it => it.code, codes.normalized(code))
  is_open = now < found.expires and db.role_of(key.0, found.made_by) == :parent
  if is_open { (key, found) } else { none }
}

pub fn invitation(db: State, code: Str, now: Moment) -> ((Text, Text), Invitation) {
  find_invitation(db, code, now) else fail calls.not_found(
    "That code doesn't work. It may be mistyped, used already or over a week old."
  )
}

// Refuses an account that's the wrong kind for a role. A child's account is in one family at most.
pub fn check_may_become(db: State, user: User, role: Role) {
  if db.is_adult(user.id) {
    if role == :child {
      fail calls.forbidden("That code is for the child's own device.")
    }
  } else if role != :child {
    fail calls.forbidden("This device has a child's account, and that needs an adult's.")
  } else if db.people.count_by(it => it.account, user.id) > 0 {
    fail calls.forbidden("This browser already has another child's account. Use a different one.")
  }
}

// ## The record

pub fn Viewer.may_remove_occasion(self, occasion: Occasion) -> Bool {
  @may(:manage) or occasion.recorded_by == @id
}

// Removing an occasion takes all of its impressions, and only a parent may remove someone else's.
pub fn Viewer.may_remove_impressions(self, db: State, activity: Str, day: Date) -> Bool {
  @may(:manage) or @impressions(db, activity, day).all(((adult, _)) => adult == @id)
}

pub fn photo(db: State, user: User, id: Str) -> Photo {
  if db.own_reasons.find(it => it.photo, id) is some(((home, reason), _)) {
    return viewer(db, user, home, :see_photos).own_reason(db, reason).photo
      else panic("it was found by its photo")
  }

  ((family, activity), _) =
    db.activities.find(it => it.photo, id) else fail calls.not_found(not_a_member)
  viewer(db, user, family, :see_photos).activity(db, activity).photo
    else panic("it was found by its photo")
}
