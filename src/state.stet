// What the server saves. Rows are held in memory, and each change is synced to a log on disk before
// the reply is sent. Every change has to pass the rules below, which rules.stet spells out.
import time { Date }
import server/attachments
import server/backend_uploads { SavedFile }
import server/members
import server/private_rows { Private }
import server/saved_state
import server/store
import ../share/days
import ../share/impressions { Impression }
import ../share/opinions { Opinion }
import ../share/pictures { Kind, Symbol }
import ../share/reason_kinds { Place, Reason, Standard }
import ../share/roles { Role }
import ./codes
import ./rules
import ./saved_answers

// A form shows the message that follows each `where`.
pub type UserName = Text
  where not it.is_blank() and it.char_count() <= 40, "Enter a name of up to 40 characters."

pub type ActivityName = Text
  where not it.is_blank() and it.char_count() <= 40, "Name it in up to 40 characters."

pub type ReasonWords = Text
  where not it.is_blank() and it.char_count() <= 20, "Say it in up to 20 characters."

// One child, and the adults around them.
pub data Family { child_name: UserName }

// Whoever started the family had no invitation.
pub data Member {
  role: Role,
  joined_at: Moment,
  invitation: Text? = none,
  invited_by: Text? = none,
}

pub data MemberIndexes {
  account: store.Index<Text>,
  role: store.Index<(Text, Int)>,
  child: store.Index<Text>,
}

pub MemberIndexes is store.Indexes<(Text, Text), Member> {
  fn add_keys(edit self, key: (Text, Text), member: Member) {
    @account.add(key.1)
    @role.add((key.0, Int(member.role)))

    // The store refuses a change that would give a child a second account.
    if member.role == :child { @child.add_unique(key.0) }
  }
}

pub data Invitation { code: Text, for_whom: UserName, role: Role, made_by: Text, expires: Moment }

pub data InvitationIndexes { code: store.Index<Text> }

pub InvitationIndexes is store.Indexes<(Text, Text), Invitation> {
  fn add_keys(edit self, _key: (Text, Text), invitation: Invitation) {
    @code.add_unique(codes.normalized(invitation.code))
  }
}

pub data Photo { id: Text, file: SavedFile }
pub data Activity { name: ActivityName, kind: Kind, symbol: Symbol, photo: Photo? = none }

pub data ActivityIndexes { photo: store.Index<Text> }

pub ActivityIndexes is store.Indexes<(Text, Text), Activity> {
  fn add_keys(edit self, _key: (Text, Text), activity: Activity) {
    if activity.photo is some(photo) { @photo.add_unique(photo.id) }
  }
}

// A family, one of its activities, and a day on which the child did that.
pub type OccasionKey = (Text, Text, Date)

pub data Occasion { recorded_by: Text, recorded_at: Moment }

// It's late if the child had already answered, so that the adult may have known what they said.
pub data SavedImpression { impression: Impression, is_late: Bool = false }

pub data Answer {
  opinion: Opinion,
  day: Date?,  // the occasion that it's about, or none if the child wasn't asked
  at: Moment,
  given_on: Date? = none,     // the date where the child was, which the oldest rows don't have
  removed_day: Date? = none,  // the day that they were asked about, if its occasion had gone
}

// A row that has no date counts as given on the latest date that it was anywhere.
pub fn Answer.day_given(self) -> Date { @given_on else days.local_date(none, @at) }

pub data AnswerIndexes { occasion: store.Index<OccasionKey> }

pub AnswerIndexes is store.Indexes<(Text, Text, Text), Private<Answer>> {
  fn add_keys(edit self, key: (Text, Text, Text), row: Private<Answer>) {
    if row.read_for_index(@occasion).day is some(day) { @occasion.add((key.0, key.1, day)) }
  }
}

// One that's put away remembers its place, but leaves it free.
pub data OwnReason {
  words: ReasonWords,
  symbol: Symbol,
  photo: Photo? = none,
  place: Place,
  is_put_away: Bool = false,
}

pub data OwnReasonIndexes { photo: store.Index<Text>, place: store.Index<(Text, Int)> }

pub OwnReasonIndexes is store.Indexes<(Text, Text), OwnReason> {
  fn add_keys(edit self, key: (Text, Text), reason: OwnReason) {
    if reason.photo is some(photo) { @photo.add_unique(photo.id) }

    // The store refuses a change that would put two in one place, so three at most are on offer.
    if not reason.is_put_away { @place.add_unique((key.0, reason.place)) }
  }
}

// One press of a reason's button.
pub data GivenReason { reason: Reason, at: Moment }

// `at` is when the reason was pressed.
pub data Warning { activity: Text, answer: Text, reason: Standard, at: Moment }

// A parent has one warning at most for each answer and reason.
pub data WarningIndexes { subject: store.Index<(Text, Text, Text, Text, Int)> }

pub WarningIndexes is store.Indexes<(Text, Text, Text), Private<Warning>> {
  fn add_keys(edit self, key: (Text, Text, Text), row: Private<Warning>) {
    warning = copy row.read_for_index(@subject)
    @subject.add_unique((key.0, key.1, warning.activity, warning.answer, Int(warning.reason)))
  }
}

// A key that has several parts begins with the family's id, which also owns each private row.
pub type State {
  // By account. Every adult has a row here, and no child does.
  pub names: store.Table<Text, UserName> = store.Table(),
  pub families: store.Table<Text, Family> = store.Table(),

  // By family and account.
  pub people: store.Table<(Text, Text), Member, store.InMemory, MemberIndexes> = store.Table(),

  // By family and id.
  pub invitations: store.Table<(Text, Text), Invitation, store.InMemory, InvitationIndexes> =
    store.Table(),
  pub activities: store.Table<(Text, Text), Activity, store.InMemory, ActivityIndexes> =
    store.Table(),
  pub own_reasons: store.Table<(Text, Text), OwnReason, store.InMemory, OwnReasonIndexes> =
    store.Table(),

  pub occasions: store.Table<OccasionKey, Occasion> = store.Table(),

  // By occasion and adult.
  pub impressions: store.Table<(Text, Text, Date, Text), Private<SavedImpression>> = store.Table(),

  // By family, activity and id. The ids are in the order that the answers were given.
  pub answers: store.Table<(Text, Text, Text), Private<Answer>, store.InMemory, AnswerIndexes> =
    store.Table(),

  // By answer, and then numbered in the order that they were pressed. These are kept apart from the
  // answers, so that giving one changes none.
  pub reasons: store.Table<(Text, Text, Text, Int), Private<GivenReason>> = store.Table(),

  // By family, parent and id, oldest first. One is removed when its parent has seen it.
  pub warnings: store.Table<(Text, Text, Text), Private<Warning>, store.InMemory, WarningIndexes> =
    store.Table(),

  // When each was skipped. These are kept apart, so that no count of answers can include one.
  pub skips: store.Table<OccasionKey, Moment> = store.Table(),

  // Skips again, with the activity's name as it's read in place of its id. Once its occasions have
  // gone, an activity can be removed and added afresh, and the child would see the same question.
  pub skips_by_name: store.Table<(Text, Text, Date), Moment> = store.Table(),
}

pub State is store.Tables

pub fn State.role_of(self, family: Str, account: Str) -> Role? {
  // The rules and the mutations both call this, so only this claim would notice a mistake in it.
  claim result == @people.row((family, account))?.role

  @people.get((family, account))?.role
}

pub fn State.count_role(self, family: Str, role: Role) -> Int {
  claim (result > 0) == any account: Text { @people.row((family, account))?.role == role }

  // This shows the prover a member, if the index has any.
  spec keys = @people.rows_with(it => it.role, (family, Int(role))).keys()
  prove if keys.size > 0 { @people.row((family, keys[0].1))?.role == role }
  @people.count_by(it => it.role, (family, Int(role)))
}

pub fn State.child_account(self, family: Str) -> Text? {
  ((_, account), _) = try @people.find(it => it.child, family)
  account
}

// Whether the child's current device was set up with that adult's code.
pub fn State.has_device_from(self, family: Str, adult: Str) -> Bool {
  claim result == any account: Text {
    @people.row((family, account)) is some(member)
      and member.role == :child
      and member.invited_by == adult
  }

  @people.all_with_key(it => it.child, family).values().any(member => member.invited_by == adult)
}

pub fn State.is_adult(self, account: Str) -> Bool { @names.has(account) }

pub fn State.name_of(self, account: Str) -> Text { @names.get(account) else "" }

pub fn State.child_name(self, family: Str) -> UserName {
  @families.get(family)?.child_name else panic("a family stays while anyone is in it")
}

pub fn State.is_vacant(self, family: Str) -> Bool {
  claim every id: Text {
    if result {
      @people.row((family, id)) is none and @activities.row((family, id)) is none
    }
  }

  @people.count_under(family) == 0 and @activities.count_under(family) == 0
}

pub fn State.is_used(self, family: Str, activity: Str) -> Bool {
  claim every day: Date { result or @occasions.row((family, activity, day)) is none }
  claim every id: Text { result or @answers.row((family, activity, id)) is none }

  @occasions.count_under((family, activity)) > 0 or @answers.count_under((family, activity)) > 0
}

pub fn State.is_answered(self, family: Str, activity: Str, day: Date) -> Bool {
  claim result == (@answers.rows_with(it => it.occasion, (family, activity, day)).size() > 0)
  claim result == saved_answers.is_answered(self, family, activity, day)

  // This shows the prover an answer, if the index has any.
  spec keys = @answers.rows_with(it => it.occasion, (family, activity, day)).keys()
  prove if keys.size > 0 {
    saved_answers.answer(self, family, activity, keys[0].2)?.day == day
  }

  @answers.count_by(it => it.occasion, (family, activity, day)) > 0
}

pub fn State.is_after_every_answer(self, family: Str, activity: Str, id: Str) -> Bool {
  claim result == every other: Text {
    if @answers.row((family, activity, other)) is not none { other < id }
  }

  @answers.all().under((family, activity)).reversed().limit(1).keys().all(key => key.2 < id)
}

// The id of the family's own reason that's on offer there.
pub fn State.reason_at(self, family: Str, place: Place) -> Text? {
  ((_, id), _) = try @own_reasons.find(it => it.place, (family, place))
  id
}

pub fn State.next_reason_number(self, family: Str, activity: Str, answer: Str) -> Int {
  claim every number: Int {
    if @reasons.row((family, activity, answer, number)) is not none { number < result }
  }

  last = @reasons.all().under((family, activity, answer)).reversed().limit(1).keys()
  (last.first()?.3 else 0) + 1
}

pub const database = saved_state.Database<State>.new()

// Adults sign in with an email address that they've shown is theirs. A child's account is what the
// library calls a guest, whose only way in is a cookie that lasts as long as the browser allows.
pub const store_options: saved_state.Options = saved_state.Options {
  members: members.Options { token_transport: :cookie, names: :confirmed_emails },
  files: attachments.Options { max_bytes_per_owner: 100_000_000, max_files_per_owner: 1_000 },
}

pub State is saved_state.Stored {
  keeps_members = true
  keeps_jobs = true
  keeps_files = true

  // This runs after every change, and nothing is saved if a rule is broken. Each `proved require`
  // has `stet prove` show that no mutation can break that rule.
  fn rules(before: State, after: State, edit tx: saved_state.Tx) {
    // A new table won't compile until it's listed here, as a reminder to give it a rule.
    State {
      names: _,
      families: _,
      people: _,
      invitations: _,
      activities: _,
      own_reasons: _,
      occasions: _,
      impressions: _,
      answers: _,
      reasons: _,
      warnings: _,
      skips: _,
      skips_by_name: _,
    } = after

    user = copy tx.user_id

    tx.guard_rule("nobody sets someone else's name", rules.own_name(before, after, user))

    kept_managing =
      tx.keeps_rule("only parents manage a family", rules.parents_manage(before, after, user))
    proved require kept_managing

    kept_joining = tx.keeps_rule(
      "nobody gets in uninvited",
      rules.joins_by_invitation(before, after, user, tx.now),
    )
    proved require kept_joining

    kept_accounts_apart =
      tx.keeps_rule("an adult is never the child", rules.accounts_apart(before, after))
    proved require kept_accounts_apart

    kept_one_family =
      tx.keeps_rule("a child's account is in one family", rules.child_has_one_family(before, after))
    proved require kept_one_family

    kept_removing =
      tx.keeps_rule("only a parent removes someone else", rules.parents_remove(before, after, user))
    proved require kept_removing

    kept_parent = tx.keeps_rule("a family always has a parent", rules.keeps_a_parent(before, after))
    proved require kept_parent

    kept_devices = tx.keeps_rule(
      "a device goes with the parent who set it up",
      rules.devices_go_with_parents(before, after),
    )
    proved require kept_devices

    kept_voice =
      tx.keeps_rule("only the child answers or skips", rules.only_the_child(before, after, user))
    proved require kept_voice

    kept_skips = tx.keeps_rule("nobody removes a skip", rules.skips_stay(before, after))
    proved require kept_skips

    kept_answers =
      tx.keeps_rule("nobody edits or removes an answer", rules.answers_stay(before, after))
    proved require kept_answers

    kept_order = tx.keeps_rule("a new answer is the latest", rules.answers_go_last(before, after))
    proved require kept_order

    kept_reasons_voice = tx.keeps_rule(
      "only the child gives a reason",
      rules.only_the_child_says_why(before, after, user),
    )
    proved require kept_reasons_voice

    kept_reasons =
      tx.keeps_rule("nobody edits, removes or moves a reason", rules.reasons_stay(before, after))
    proved require kept_reasons

    kept_words = tx.keeps_rule(
      "a family's own reason keeps its words and its place",
      rules.own_reasons_stay(before, after),
    )
    proved require kept_words

    kept_warnings = tx.keeps_rule(
      "nobody else clears a parent's warning",
      rules.own_warnings(before, after, user),
    )
    proved require kept_warnings

    kept_diary = tx.keeps_rule(
      "only its adults keep a family's diary",
      rules.adults_keep_the_diary(before, after, user),
    )
    proved require kept_diary

    kept_occasions = tx.keeps_rule(
      "only a parent removes someone else's occasion",
      rules.own_occasions(before, after, user),
    )
    proved require kept_occasions

    kept_impressions = tx.keeps_rule(
      "an adult records only their own impression",
      rules.own_impressions(before, after, user),
    )
    proved require kept_impressions

    kept_hindsight = tx.keeps_rule(
      "an impression is late just when the child had answered",
      rules.marks_hindsight(before, after),
    )
    proved require kept_hindsight

    kept_subjects =
      tx.keeps_rule("nobody changes what the record is about", rules.subjects_stay(before, after))
    proved require kept_subjects
  }
}
