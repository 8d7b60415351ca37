// The server's routes.
import server/backend
import server/http
import server/verbs { Verbs }
import ./account
import ./account_mail
import ./activities
import ./child
import ./diary
import ./families
import ./favorites
import ./invitations
import ./misreadings
import ./old_favorites
import ./own_reasons
import ./people
import ./photos
import ./questions
import ./reasons
import ./reset
import ./state { database }
import ./warnings
import ./why

// To keep one user from filling the server, add `calls_per_tenant` (`stet doc OVERLOAD`).
pub fn config() -> http.Config {
  http.Config {
    logged_params: ["id"],  // The log shows each mutation's id, so it mustn't be a secret.
  }
}

// A file's add_routes serves its queries and mutations.
pub fn add(edit router: backend.Router) {
  account.add_routes(edit router)
  activities.add_routes(edit router)
  child.add_routes(edit router)
  diary.add_routes(edit router)
  families.add_routes(edit router)
  favorites.add_routes(edit router)
  invitations.add_routes(edit router)
  misreadings.add_routes(edit router)
  old_favorites.add_routes(edit router)
  own_reasons.add_routes(edit router)
  people.add_routes(edit router)
  photos.add_routes(edit router)
  questions.add_routes(edit router)
  reasons.add_routes(edit router)
  reset.add_routes(edit router)
  warnings.add_routes(edit router)
  why.add_routes(edit router)
  router.stream("GET /photos/:id", photos.send)
  backend.add_sign_out(edit router, database)
  router.background(() => account_mail.send_codes(database))
  router.background(() => account_mail.send_links(database))
}

// Says who sent each request.
pub fn identify(request: backend.Credentials) -> backend.Identity {
  backend.identify(request, database.members())
}
