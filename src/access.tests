import calls { Edit, Seen }
import server/access_test { Customer }
import server/scenarios { TestClient, anonymous, checkpoint, wait }
import server/two_worlds
import ../share/impressions { Impression }
import ./account { joined, mailed_code }
import ./activities { Card, Details }
import ./diary
import ./families
import ./favorites
import ./household { Household, add_reason, answering, days_ago, giving, sample_photo }
import ./invitations
import ./main { play }
import ./people
import ./questions
import ./reset
import ./state { ReasonWords }
import ./reasons
import ./photos
import ./own_reasons

// This fails if one family can see or change what's another's. It finds each export by itself.
test "each route keeps families apart" with scenarios {
  set_time_limit(5m)
  access_test.run(play, set_up_family, [
    :shared("/_calls/account/join"),
    :shared("/_calls/reset/*"),
    // A parent's open code works for whoever is handed it, even someone who has left.
    // invitations.tests shows that only its maker is sent it, and that it ends when they leave.
    :shared_input(taking_a_code, "code"),
    :outlives_removal(taking_a_code),
  ])
}

// These play a scene twice, changing only a secret, and fail if any route then sends an outsider
// something different.
test "the child can't tell what an adult thought, and nor can a stranger" with scenarios {
  set_time_limit(5m)
  two_worlds.run(play, worlds => {
    (home, neighbor) = (Household(), Household("Bob", "Leo").parent)
    (park, mia) = (home.activity("Park"), home.child())
    _ = worlds.secretly_either(
      owner: home.parent,
      outsiders: [neighbor, mia],  // The first one needs a password, to find a way to change it.
      () => home.parent.post_call(home.recording(park, 0, :went_well, [:laughing])),
      () => home.parent.post_call(home.recording(park, 0, :went_badly, [:crying])),
    )

    // These two compare what's sent with what's saved, so they could confirm a guess.
    guess = Impression { verdict: :went_well, signs: [:laughing] }
    changing = Server.diary.change_impression(home.id, park.id, days_ago(0), Edit.of(guess, guess))
    expect mia.send(changing) fails e and e.kind is :forbidden
    expect mia.send(Server.diary.remove(home.id, Seen.of(home.diary()[0]))) fails e
      and e.kind is :forbidden
    try_photo_and_passwords(mia, home, park, "cy")
    try_photo_and_passwords(neighbor, home, park, "di")
    _ = mia.send(answering(park, 0, :again))
  })
}

test "nobody outside the family can tell what the child answered" with scenarios {
  set_time_limit(5m)
  two_worlds.run(play, worlds => {
    (home, neighbor) = (Household(), Household("Bob", "Leo").parent)
    (park, mia) = (home.activity("Park"), home.child())
    _ = worlds.secretly_either(
      owner: mia,
      outsiders: [neighbor, anonymous()],
      () => mia.post_call(answering(park, none, :again)),
      () => mia.post_call(answering(park, none, :no_more)),
    )

    try_reading(neighbor, home, park, "")
    try_photo_and_passwords(neighbor, home, park, "cy")
    try_photo_and_passwords(anonymous(), home, park, "di")
  })
}

test "nobody outside the family can tell what reason the child gave" with scenarios {
  set_time_limit(5m)
  two_worlds.run(play, worlds => {
    (home, neighbor) = (Household(), Household("Bob", "Leo").parent)
    (park, mia) = (home.activity("Park"), home.child())
    answer = mia.send(answering(park, none, :no_more))
    _ = worlds.secretly_either(
      owner: mia,
      outsiders: [neighbor, anonymous()],
      () => mia.post_call(giving(park, answer, :it_hurt)),
      () => mia.post_call(giving(park, answer, :fun)),
    )

    try_reading(neighbor, home, park, answer)
    try_photo_and_passwords(neighbor, home, park, "cy")
    try_photo_and_passwords(anonymous(), home, park, "di")
  })
}

// These take too many arguments for two_worlds to try them all.
fn try_reading(outsider: TestClient, home: Household, activity: Card, answer: Str) {
  _ = outsider.post_call(Server.favorites.history(home.id, activity.id))
  _ = outsider.post_call(Server.reasons.current(answer, activity.id))
}

// two_worlds can't make up an upload, a password or a mailed code, so each outsider sends these in
// the scene.
fn try_photo_and_passwords(
  outsider: TestClient,
  home: Household,
  activity: Card,
  forgetful: ReasonWords,
) {
  expect outsider.send(Server.photos.set(home.id, activity.id, sample_photo())) fails _
  expect outsider.send(
    Server.photos.set_for_reason(home.id, add_reason(home, forgetful), sample_photo())
  ) fails _
  expect outsider.send(Server.account.change_password("a-wrong-one", "another-password")) fails _

  // A mailed link works for whoever holds it.
  _ = joined(forgetful)
  since = checkpoint()
  outsider.send(Server.reset.send_link("{forgetful}@example.com"))
  outsider.send(Server.reset.set_password(mailed_code(forgetful, since), "another-password"))
}

const taking_a_code =
  "/_calls/invitations/preview /_calls/invitations/accept /_calls/child/create_account"

// This lists what they may use, so that a route that's added later is refused too.
const not_for_sitters = """
  /_calls/* except /_calls/session /_calls/sign_out /_calls/account/* /_calls/reset/*
  /_calls/families/mine /_calls/families/about /_calls/families/start /_calls/people/list
  /_calls/invitations/preview /_calls/invitations/accept /_calls/child/create_account
  /_calls/activities/list /_calls/diary/* /_calls/favorites/* /_calls/misreadings/*
  /_calls/why/* /_calls/warnings/mine /_calls/own_reasons/list /_calls/old_favorites/candidates
  """

const not_for_the_child = """
  /_calls/* except /_calls/session /_calls/sign_out /_calls/account/* /_calls/reset/*
  /_calls/families/mine /_calls/invitations/preview /_calls/child/* /_calls/questions/*
  /_calls/reasons/*
  """

// This is called for each of two families, on one server.
fn set_up_family(name: Str) -> Customer {
  (home, signed_out) = (Household(name, "Little {name}"), joined("old-{name}"))
  expect signed_out.post("/_calls/sign_out", "").status() == 204

  // If the leaver were a parent, the first could leave while trying every route, and then couldn't
  // remove them. people.tests has a parent who is removed.
  (sitter, leaver) = (home.adult("sitter-{name}", :sitter), home.adult("left-{name}", :relative))
  kid = home.child("child-{name}")
  removal = home.parent.new_call(Server.people.remove(home.id, home.id_of("left-{name}")))
  _ = joined("new-{name}")
    .post_call(Server.account.change_password("a-password", "another-password"))
  fill(home, kid, name)
  Customer {
    people: [copy home.parent, copy sitter, copy kid],
    refused: [
      (signed_out, "/_calls/account/signed_in_as"),
      (sitter, not_for_sitters),
      (kid, not_for_the_child),
    ],
    leavers: [(leaver, removal)],
  }
}

// Saves a row of each kind, and sends the requests that the test can't make up by itself.
fn fill(home: Household, kid: TestClient, name: Str) {
  // The test sends each answer again with other opinions, so this one gets a day to itself in Why.
  (bus, own) = (home.activity("Bus of {name}"), add_reason(home, "Of {name}"))
  kid.send(Server.reasons.give(kid.send(answering(bus, none, :again)), bus.id, :own(own)))

  // Two Agains make this a candidate for the old favorites.
  farm = home.activity("Farm of {name}")
  for ago in [1, 0] {
    home.parent.send(home.recording(farm, ago, :so_so))
    _ = kid.send(answering(farm, ago, :again))
  }

  wait(48h)

  for _ in 0..2 {
    _ = home.parent.send(Server.invitations.preview(home.code(:relative)))
  }

  unused = home.parent.send(Server.people.list(home.id)).invitations
  home.parent.send(Server.invitations.withdraw(home.id, unused[0].id))

  (zoo, spare) = (home.activity("Zoo of {name}"), home.activity("Spare of {name}"))
  unchanged = Edit.of(Details { name: spare.name }, Details { name: spare.name })
  _ = home.parent.send(Server.activities.change(home.id, spare.id, unchanged))
  home.parent.send(Server.photos.set(home.id, zoo.id, sample_photo()))
  for ago in 0..3 { home.parent.send(home.recording(zoo, ago, :so_so)) }
  kid.send(Server.questions.skip(zoo.id, days_ago(0)))
  kid.send(giving(zoo, kid.send(answering(zoo, 2, :again)), :it_hurt))

  home.parent.send(Server.photos.set_for_reason(home.id, own, sample_photo()))
  _ = home.parent.send(Server.own_reasons.change_symbol(home.id, own, Edit.of(:star, :star)))

  child_name = home.parent.send(Server.families.about(home.id)).child_name
  _ = home.parent.send(Server.families.rename_child(home.id, Edit.of(child_name, child_name)))

  _ = home.adult("spare-{name}", :relative)
  home.parent.send(Server.people.remove(home.id, home.id_of("spare-{name}")))

  same = Edit.of(Impression { verdict: :so_so }, Impression { verdict: :so_so })
  _ = home.parent.send(Server.diary.change_impression(home.id, zoo.id, days_ago(1), same))

  // These only work once, so they come last, when everyone else is ready to try them first.
  noted = Edit.of(
    Impression { verdict: :so_so },
    Impression { verdict: :went_badly, note: "Seen by {name}" },
  )
  _ = home.parent.send(Server.diary.change_impression(home.id, zoo.id, days_ago(0), noted))
  home.parent.send(Server.diary.remove(home.id, Seen.of(home.diary()[1])))
}
