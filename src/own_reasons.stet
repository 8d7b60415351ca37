// The reasons that a family's parents add to the standard ones.
import calls { Edit }
import server/backend { Tx, User }
import ../share/pictures { Symbol }
import ../share/reason_kinds { Place, places, Standard }
import ./access { Viewer }
import ./names { as_read }
import ./reasons { ReasonCard }
import ./state { OwnReason, ReasonWords, State }

// What a parent fills in.
pub data NewReason { words: ReasonWords, symbol: Symbol = :star }

pub data Listed { key id: Text, card: ReasonCard, symbol: Symbol, is_put_away: Bool }

// Oldest first.
export query list(user: User, db: State, family: Text) -> List<Listed> {
  viewer = access.viewer(db, user, family, :see_record)
  viewer.own_reasons(db).map((((_, id), saved)) => Listed {
    card: reasons.card(db, viewer, :own(id)),
    id,
    symbol: saved.symbol,
    is_put_away: saved.is_put_away,
  })
}

export mutation add(user: User, edit db: State, edit tx: Tx, family: Text, new: NewReason) -> Text {
  viewer = access.viewer(db, user, family, :manage)
  NewReason { words, symbol } = new
  check_words_are_free(db, viewer, words)
  place = free_place(db, family)
  id = tx.new_id()
  db.own_reasons.insert((family, id), OwnReason { words, symbol, place })
  id
}

export mutation change_symbol(
  user: User,
  edit db: State,
  family: Text,
  id: Text,
  edited: Edit<Symbol>,
) -> Symbol {
  saved = access.viewer(db, user, family, :manage).own_reason(db, id)
  symbol = edited.over(saved.symbol)
  db.own_reasons.put((family, id), OwnReason { ..saved, symbol })
  symbol
}

export mutation put_away(user: User, edit db: State, family: Text, id: Text) {
  saved = access.viewer(db, user, family, :manage).own_reason(db, id)
  db.own_reasons.put((family, id), OwnReason { ..saved, is_put_away: true })
}

// It goes back to where the child knew it, if nothing has taken that place.
export mutation bring_back(user: User, edit db: State, family: Text, id: Text) {
  saved = access.viewer(db, user, family, :manage).own_reason(db, id)
  if not saved.is_put_away { return }
  place = if db.reason_at(family, saved.place) is none {
    saved.place
  } else {
    free_place(db, family)
  }

  db.own_reasons.put((family, id), OwnReason { ..saved, place, is_put_away: false })
}

fn free_place(db: State, family: Str) -> Place {
  places.first_where(place => db.reason_at(family, place) is none)
    else fail calls.invalid("Three of your own are on offer already. Put one away first.")
}

fn check_words_are_free(db: State, viewer: Viewer, words: Str) {
  wanted = as_read(words)
  if Standard.all.any(it => as_read(it.label) == wanted)
      or viewer.own_reasons(db).any(((_, it)) => as_read(it.words) == wanted) {
    fail calls.invalid("There's already a reason with those words.", field: "words")
  }
}
