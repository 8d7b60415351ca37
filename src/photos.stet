// A photo of the real place or dish, which many children know better than a symbol for it.
import calls
import server/backend { After, Request, Tx, User }
import server/backend_uploads { SavedFile }
import server/http
import ./access
import ./state { Activity, database, OwnReason, Photo, State }

data NewPhoto { family: Text, activity: Text, photo: calls.Upload<1_000_000> }

NewPhoto is backend_uploads.Change {
  fn save(self, user: User, edit db: State, edit tx: Tx, file: SavedFile) {
    saved = access.viewer(db, user, @family, :manage).activity(db, @activity)
    db.activities.put((@family, @activity), Activity { ..saved, photo: photo_of(edit tx, file) })
  }
}

fn photo_of(edit tx: Tx, file: SavedFile) -> Photo {
  if not file.is_picture() { fail calls.invalid("That file isn't a picture.") }
  Photo { id: tx.new_id(), file }
}

// The page shrinks a photo before it sends it.
export mutation set(
  _user: User,
  family: Text,
  activity: Text,
  photo: calls.Upload<1_000_000>,
) -> After<NewPhoto, ()> {
  After(NewPhoto { family, activity, photo })
}

export mutation remove(user: User, edit db: State, family: Text, activity: Text) {
  saved = access.viewer(db, user, family, :manage).activity(db, activity)
  db.activities.put((family, activity), Activity { ..saved, photo: none })
}

data NewReasonPhoto { family: Text, reason: Text, photo: calls.Upload<1_000_000> }

NewReasonPhoto is backend_uploads.Change {
  fn save(self, user: User, edit db: State, edit tx: Tx, file: SavedFile) {
    saved = access.viewer(db, user, @family, :manage).own_reason(db, @reason)
    db.own_reasons.put((@family, @reason), OwnReason { ..saved, photo: photo_of(edit tx, file) })
  }
}

export mutation set_for_reason(
  _user: User,
  family: Text,
  reason: Text,
  photo: calls.Upload<1_000_000>,
) -> After<NewReasonPhoto, ()> {
  After(NewReasonPhoto { family, reason, photo })
}

export mutation remove_for_reason(user: User, edit db: State, family: Text, reason: Text) {
  saved = access.viewer(db, user, family, :manage).own_reason(db, reason)
  db.own_reasons.put((family, reason), OwnReason { ..saved, photo: none })
}

pub fn send(caller: http.SignedIn<Text>, edit out: http.Stream, request: Request, id: Str) {
  folder = database.upload_folder()
  backend_uploads.send(request, caller, database.state(), folder, edit out, (db, user) => {
    access.photo(db, user, id).file
  })
}
