// The rules that every change has to follow, whichever mutation makes it. Each is given the saved
// data as it was before and after the change, and `user` is the account that's making it.
import server/private_rows
import ./state { State }

// A name is what marks an account as an adult's, so it's only set before joining any family.
pub fn own_name(before: State, after: State, user: Str) -> Bool {
  after.names.all_changes(before.names, (account, _, _) => {
    account == user and before.people.count_by(it => it.account, account) == 0
  })
}

// Anyone may start a family. From then on, only its parents may change it, invite people or
// keep its activities and its own reasons. It only goes once it's empty, since anyone could start
// it afresh.
pub fn parents_manage(before: State, after: State, user: Str) -> Bool {
  families = after.families.all_changes(before.families, (family, previous, current) => {
    (previous is none or before.role_of(family, user) == :parent)
      and (current is not none or after.is_vacant(family))
  })

  invitations = after.invitations.all_changes(before.invitations, (key, previous, made) => {
    is_parent = before.role_of(key.0, user) == :parent
    if made is some(invitation) { return is_parent and invitation.made_by == user }

    // One also goes when its maker leaves, or when it's used.
    is_parent or previous?.made_by == user or after.people.get((key.0, user))?.invitation == key.1
  })

  activities = after.activities.all_changes(before.activities, ((family, _), _, _) => {
    before.role_of(family, user) == :parent
  })

  own_reasons = after.own_reasons.all_changes(before.own_reasons, ((family, _), _, _) => {
    before.role_of(family, user) == :parent
  })

  families and invitations and activities and own_reasons
}

// An account gets a role by starting the family, or by using up an invitation to that role from
// someone who is still a parent, and whom its row then names. It keeps the role until it leaves.
pub fn joins_by_invitation(before: State, after: State, user: Str, now: Moment) -> Bool {
  after.people.all_changes(before.people, ((family, account), previous, current) => {
    member = current else return true
    if previous is not none or account != user { return false }
    id = member.invitation else return member.role == :parent and not before.families.has(family)
    invitation = before.invitations.get((family, id)) else return false
    invitation.role == member.role
      and member.invited_by == invitation.made_by
      and now < invitation.expires
      and before.role_of(family, invitation.made_by) == :parent
      and not after.invitations.has((family, id))
  })
}

pub fn accounts_apart(before: State, after: State) -> Bool {
  after.people.all_changes(before.people, ((_, account), _, member) => {
    member is none or (member?.role == :child) != after.names.has(account)
  })
}

// The child's calls don't name a family, so an account in two could answer for the wrong child.
pub fn child_has_one_family(before: State, after: State) -> Bool {
  after.people.all_changes(before.people, ((_, account), _, member) => {
    member?.role != :child or after.people.count_by(it => it.account, account) == 1
  })
}

// The child's new account, which a parent invited, also takes the place of their old one. The
// parent who started the family can only leave by themselves.
pub fn parents_remove(before: State, after: State, user: Str) -> Bool {
  after.people.all_changes(before.people, ((family, account), previous, _) => {
    is_parent = before.role_of(family, user) == :parent
    account == user
      or (is_parent and previous?.invitation is not none)
      or (previous?.role == :child and (is_parent or after.role_of(family, user) == :child))
  })
}

// A family that was started by mistake goes when its only member leaves.
pub fn keeps_a_parent(before: State, after: State) -> Bool {
  after.people.all_changes(before.people, ((family, _), previous, _) => {
    previous?.role != :parent or after.count_role(family, :parent) > 0 or after.is_vacant(family)
  })
}

// A parent who has gone may still have the device that they set up, and could answer on it.
pub fn devices_go_with_parents(before: State, after: State) -> Bool {
  after.people.all_changes(before.people, ((family, account), previous, current) => {
    previous?.role != :parent
      or current?.role == :parent
      or not after.has_device_from(family, account)
  })
}

// ## The record

pub fn only_the_child(before: State, after: State, user: Str) -> Bool {
  answers = after.answers.all_changes(before.answers, ((family, _, _), _, _) => {
    before.role_of(family, user) == :child
  })

  skips = after.skips.all_changes(before.skips, (key, _, current) => {
    current is none or before.role_of(key.0, user) == :child
  })

  skips_by_name = after.skips_by_name.all_changes(before.skips_by_name, (key, _, current) => {
    current is none or before.role_of(key.0, user) == :child
  })

  answers and skips and skips_by_name
}

// A skip outlasts its occasion and its activity, and only goes with the whole family.
pub fn skips_stay(before: State, after: State) -> Bool {
  by_id = after.skips.all_changes(before.skips, (key, _, current) => {
    current is not none or not after.families.has(key.0)
  })

  by_name = after.skips_by_name.all_changes(before.skips_by_name, (key, _, current) => {
    current is not none or not after.families.has(key.0)
  })

  by_id and by_name
}

pub fn answers_stay(before: State, after: State) -> Bool {
  after.answers.all_old_rows(before.answers, _ => false)
}

// The latest answer is the one with the greatest id, so a new one can't go in among the old.
pub fn answers_go_last(before: State, after: State) -> Bool {
  after.answers.all_changes(before.answers, ((family, activity, id), previous, _) => {
    previous is not none or before.is_after_every_answer(family, activity, id)
  })
}

// A reason is for an answer that has been saved, and goes after that answer's other reasons.
pub fn only_the_child_says_why(before: State, after: State, user: Str) -> Bool {
  after.reasons.all_changes(before.reasons, ((family, activity, answer, number), _, _) => {
    before.role_of(family, user) == :child
      and before.answers.has((family, activity, answer))
      and number >= before.next_reason_number(family, activity, answer)
  })
}

// A reason's key names its answer, so moving one would take removing it.
pub fn reasons_stay(before: State, after: State) -> Bool {
  after.reasons.all_old_rows(before.reasons, _ => false)
}

// New words would change what the child has said, and a new place what they're about to. One can
// only move as it's brought back, and only goes with the whole family.
pub fn own_reasons_stay(before: State, after: State) -> Bool {
  after.own_reasons.all_changes(before.own_reasons, ((family, _), previous, current) => {
    was = previous else return true
    now = current else return not after.families.has(family)
    now.words == was.words and (was.is_put_away or now.place == was.place)
  })
}

// Only the child puts a warning up, and only for a parent. Nobody edits it, and only that parent
// removes it.
pub fn own_warnings(before: State, after: State, user: Str) -> Bool {
  after.warnings.all_changes(before.warnings, ((family, parent, _), previous, current) => {
    if previous is not none { return current is none and parent == user }
    before.role_of(family, user) == :child and before.role_of(family, parent) == :parent
  })
}

fn is_adult_in(db: State, family: Str, user: Str) -> Bool {
  db.role_of(family, user) is some(:parent | :relative | :sitter)
}

pub fn adults_keep_the_diary(before: State, after: State, user: Str) -> Bool {
  after.occasions.all_changes(before.occasions, (key, _, _) => is_adult_in(before, key.0, user))
}

pub fn own_occasions(before: State, after: State, user: Str) -> Bool {
  after.occasions.all_changes(before.occasions, (key, previous, current) => {
    (current is none or current?.recorded_by == user)
      and (previous is none
        or previous?.recorded_by == user
        or before.role_of(key.0, user) == :parent)
  })
}

// Only a parent can remove someone else's impression, and only along with its occasion. Once the
// child has answered, an impression can be added, but none can change.
pub fn own_impressions(before: State, after: State, user: Str) -> Bool {
  after.impressions.all_changes(before.impressions, (key, previous, current) => {
    (family, activity, day, adult) = key
    goes_with_occasion = current is none and not after.occasions.has((family, activity, day))
    is_adult_in(before, family, user)
      and (adult == user or (goes_with_occasion and before.role_of(family, user) == :parent))
      and (previous is none or not before.is_answered(family, activity, day))
  })
}

// An impression is marked late just when the child had already answered about its occasion.
pub fn marks_hindsight(before: State, after: State) -> Bool {
  after.impressions.all_changes(before.impressions, ((family, activity, day, _), _, current) => {
    row = current else return true
    row.read(private_rows.read_as(family))?.is_late == before.is_answered(family, activity, day)
  })
}

// An activity that has been used keeps its name, and an occasion that has been answered stays.
pub fn subjects_stay(before: State, after: State) -> Bool {
  activities = after.activities.all_changes(
    before.activities,
    ((family, id), previous, current) => {
      previous is none or previous?.name == current?.name or not before.is_used(family, id)
    },
  )

  occasions = after.occasions.all_changes(
    before.occasions,
    ((family, activity, day), previous, _) => {
      previous is none or not before.is_answered(family, activity, day)
    },
  )

  activities and occasions
}
