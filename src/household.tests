// Helpers that set up a family for the scenes, and read its record. screens.tests has the page's.
import calls { ExportCall }
import codec
import time { Date }
import server/scenarios { TestClient, anonymous, as_user }
import ../share/impressions { Impression, Signs, Verdict }
import ../share/opinions { Opinion }
import ../share/reason_kinds { Reason, Standard }
import ../share/roles { Role }
import ./account { joined }
import ./activities { Card, Details }
import ./child
import ./diary { Entry, Report }
import ./families
import ./favorites
import ./invitations
import ./own_reasons { NewReason }
import ./people
import ./questions { Question }
import ./reasons
import ./state { ReasonWords }
import ./warnings

pub data Household { id: Text, parent: TestClient }

pub fn Household.new(parent_name: Str = "Ann", child_name: Str = "Mia") -> Household {
  parent = joined(parent_name)
  Household { id: parent.send(Server.families.start(child_name)), parent }
}

// Has the parent make an invitation, and returns its code.
pub fn Household.code(self, role: Role) -> Text {
  @parent.send(Server.invitations.create(@id, "Someone", role))
  @parent.send(Server.people.list(@id)).invitations.last()?.code else panic("it was just made")
}

pub fn Household.adult(self, name: Str, role: Role) -> TestClient {
  adult = joined(name)
  _ = adult.send(Server.invitations.accept(@code(role)))
  adult
}

// Sets up a device, and returns the child's account on it.
pub fn Household.child(self, name: Str = "Mia") -> TestClient {
  code = @code(:child)
  device = as_user(name).with_login(anonymous().post_call(Server.child.create_account(code)))
  _ = device.send(Server.invitations.accept(code))
  device
}

// The same family, with another of its parents doing the set-up.
pub fn Household.run_by(self, parent: TestClient) -> Household { Household { id: @id, parent } }

pub fn Household.id_of(self, name: Str) -> Text {
  adults = @parent.send(Server.people.list(@id)).adults
  adults.first_where(adult => adult.name == name)?.id else panic("they aren't in the family")
}

pub fn Household.activity(self, name: Str) -> Card {
  id = @parent.send(Server.activities.add(@id, Details { name }))
  @parent.send(Server.activities.list(@id)).first_where(card => card.id == id)
    else panic("it was just added")
}

pub fn days_ago(count: Int) -> Date { time.date(Clock.now() - 24h * count) }

pub fn Household.recording(
  self,
  activity: Card,
  ago: Int,
  verdict: Verdict,
  signs: Signs = [],
) -> ExportCall<()> {
  impression = Impression { verdict, signs }
  Server.diary.record(@id, Report { activity: activity.id, day: days_ago(ago), impression })
}

pub fn Household.diary(self) -> List<Entry> {
  @parent.send(Server.diary.newest(@id, none, 99)).entries
}

// `ago` is none for an answer that nobody asked for.
pub fn answering(activity: Card, ago: Int?, opinion: Opinion) -> ExportCall<Text> {
  question = Question { activity, day: ago.map(count => days_ago(count)) }
  Server.questions.answer(question, opinion, today: days_ago(0))
}

pub fn giving(activity: Card, answer: Str, reason: Standard) -> ExportCall<()> {
  Server.reasons.give(answer, activity.id, Reason.standard(reason))
}

pub fn add_reason(home: Household, words: ReasonWords) -> Text {
  home.parent.send(Server.own_reasons.add(home.id, NewReason { words }))
}

const one_pixel =
  "iVBORw0KGgoAAAANSUhEUgAAAAEAAAABCAIAAACQd1PeAAAADElEQVR4nGNwmJAAAAJEATH3dgukAAAAAElFTkSuQmCC"

pub fn sample_photo() -> calls.Upload<1_000_000> {
  bytes = codec.from_base64(one_pixel) else panic("it's valid base64")
  calls.Upload { client_file_name: "park.png", client_content_type: "image/png", bytes }
}

// Each answer and its reasons, all newest first.
pub fn history(home: Household, activity: Card) -> List<Text> {
  answers = home.parent.send(Server.favorites.history(home.id, activity.id)).answers
  answers.map(said => ([Text(said.opinion.label)] + said.reasons.map(it => it.words)).join(", "))
}

// The reason in each of that adult's warnings, newest first.
pub fn warned_of(home: Household, adult: TestClient) -> List<Text> {
  adult.send(Server.warnings.mine(home.id)).map(it => it.reason.words)
}
