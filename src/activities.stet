// The things that a family does, which its parents keep a list of.
import calls { Edit, Seen }
import server/backend { Tx, User }
import ../share/pictures { Kind, Symbol }
import ./access { Viewer }
import ./names { as_read }
import ./state { Activity, ActivityName, State }

// What a parent fills in.
pub data Details { name: ActivityName, kind: Kind = :outing, symbol: Symbol = :star }

// An activity as it's shown, to the child as well as the adults.
pub data Card { key id: Text, name: ActivityName, kind: Kind, symbol: Symbol, photo: Text? }

pub fn Card.new(id: Str, saved: Activity) -> Card {
  Card { id, name: saved.name, kind: saved.kind, symbol: saved.symbol, photo: saved.photo?.id }
}

// In the order of their names, ignoring capitals but not accents.
pub fn cards(db: State, viewer: Viewer) -> List<Card> {
  claim every card in result {
    db.activities.row((viewer.family, card.id)) is some(saved) and card == Card(card.id, saved)
  }

  claim every id: Text {
    if db.activities.has((viewer.family, id)) { result.any(card => card.id == id) }
  }

  all = viewer.activities(db).map(((key, saved)) => Card(key.1, saved))
  all.sorted_by(card => names.lowercase(card.name))
}

export query list(user: User, db: State, family: Text) -> List<Card> {
  cards(db, access.viewer(db, user, family, :see_record))
}

export mutation add(
  user: User,
  edit db: State,
  edit tx: Tx,
  family: Text,
  details: Details,
) -> Text {
  viewer = access.viewer(db, user, family, :manage)
  Details { name, kind, symbol } = details
  id = tx.new_id()
  check_name_is_free(db, viewer, id, name)
  db.activities.insert((family, id), Activity { name, kind, symbol })
  id
}

export mutation change(
  user: User,
  edit db: State,
  family: Text,
  id: Text,
  edited: Edit<Details>,
) -> Details {
  viewer = access.viewer(db, user, family, :manage)
  saved = viewer.activity(db, id)
  details = edited.over(Details { name: saved.name, kind: saved.kind, symbol: saved.symbol })
  Details { name, kind, symbol } = details
  if name != saved.name { check_name_is_free(db, viewer, id, name) }
  if name != saved.name and db.is_used(family, id) {
    fail calls.invalid(
      "This is already in the record, and a new name would change what that means. Add a new activity instead.",
      field: "name",
    )
  }

  db.activities.put((family, id), Activity { ..saved, name, kind, symbol })
  details
}

export mutation remove(user: User, edit db: State, family: Text, seen: Seen<Card>) {
  viewer = access.viewer(db, user, family, :manage)
  id = seen.value.id
  seen.check_unchanged(Card(id, viewer.activity(db, id)))
  if db.is_used(family, id) {
    fail calls.invalid("This is already in the record, so it has to stay.")
  }

  db.activities.remove((family, id))
}

// A second "Playground" would start afresh, as if the child had never said no to the first.
fn check_name_is_free(db: State, viewer: Viewer, id: Str, name: Str) {
  wanted = as_read(name)
  if cards(db, viewer).any(card => card.id != id and as_read(card.name) == wanted) {
    fail calls.invalid("There's already an activity with that name.", field: "name")
  }
}
