// The child's account, and their first screen.
import error
import server/backend { Session, User }
import server/members
import ./access
import ./favorites { Lists }
import ./state { database, State }

// Gives this browser an account with no name or password, which then accepts the code as any other
// would. That's a separate step so that a lost reply here doesn't use the code up.
export mutation create_account(edit session: Session, code: Text) by anyone {
  safe to repeat

  allowed = members.allow_guests()
  session.response = members.sign_up_as_guest(
    session.request,
    allowed,
    database,
    (draft, guest) => {
      found = access.find_invitation(draft.state, code, draft.tx.now)
      if found?.1.role != :child {
        fail error.bad_request("That code can't set up a device. Ask for a new one.")
      }

      backend.signed_in(guest.id)
    },
  )
}

pub data Home { name: Text, lists: Lists }

export query home(user: User, db: State) -> Home {
  claim every family: Text {
    if access.is_child_of(db, user, family) {
      succeeds and favorites.are_the_favorites(result.lists.favorites, db, family)
    }
  }

  child = access.child(db, user)
  Home { name: db.child_name(child.family), lists: favorites.lists_for(db, child) }
}
