// What the server saves. Rows are held in memory, and each change is synced to a log on disk before
// the reply is sent. Every change has to pass the rules below, which rules.stet spells out.
import server/members
import server/saved_state
import server/store
import ../share/roles { Role }
import ./rules

// A form shows the message that follows each `where`.
pub type UserName = Text
  where not it.is_blank() and it.char_count() <= 40, "Enter a name of up to 40 characters."

// One child, and the adults around them.
pub data Family { child_name: UserName }

pub data Member { role: Role, joined_at: Moment }

pub data MemberIndexes { account: store.Index<Text> }

pub MemberIndexes is store.Indexes<(Text, Text), Member> {
  fn add_keys(edit self, key: (Text, Text), _member: Member) { @account.add(key.1) }
}

// A key that has several parts begins with the family's id.
pub type State {
  // By account. Every adult has a row here, and no child does.
  pub names: store.Table<Text, UserName> = store.Table(),
  pub families: store.Table<Text, Family> = store.Table(),

  // By family and account.
  pub people: store.Table<(Text, Text), Member, store.InMemory, MemberIndexes> = store.Table(),
}

pub State is store.Tables

pub fn State.role_of(self, family: Str, account: Str) -> Role? {
  // The rules and the mutations both call this, so only this claim would notice a mistake in it.
  claim result == @people.row((family, account))?.role

  @people.get((family, account))?.role
}

pub const database = saved_state.Database<State>.new()

// Adults sign in with an email address that they've shown is theirs. Their session is in a cookie.
pub const store_options: saved_state.Options = saved_state.Options {
  members: members.Options { token_transport: :cookie, names: :confirmed_emails },
}

pub State is saved_state.Stored {
  keeps_members = true
  keeps_jobs = true

  // This runs after every change, and nothing is saved if a rule is broken. Each `proved require`
  // has `stet prove` show that no mutation can break that rule.
  fn rules(before: State, after: State, edit tx: saved_state.Tx) {
    // A new table won't compile until it's listed here, as a reminder to give it a rule.
    State { names: _, families: _, people: _ } = after
    user = copy tx.user_id

    tx.guard_rule("nobody sets someone else's name", rules.own_name(before, after, user))

    kept_managing =
      tx.keeps_rule("only parents manage a family", rules.parents_manage(before, after, user))
    proved require kept_managing

    kept_joining =
      tx.keeps_rule("nobody gets in uninvited", rules.joins_by_invitation(before, after, user))
    proved require kept_joining
  }
}
