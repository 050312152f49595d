// Signing in, and a user's own account. People come in by invitation, which people.stet sends.
import calls
import server/backend { Password, Session, User }
import ./access
import ./roles { Role }
import ./state { database, State }

pub type UserName = state.Name

// A name goes when an invitation is withdrawn, though that person may still be assigned to a round.
pub fn name_of(db: State, user_id: Str) -> Text { db.names.get(user_id) else "Someone who left" }

export query my_name(user: User, db: State) -> Text { name_of(db, user.id) }

export query is_lead(user: User) -> Bool { access.is_lead(user) }
export query is_admin(user: User) -> Bool { user.role >= Role.admin.rank() }

// No screen calls this. It's here to tell whoever sends a request to join why she can't.
// allow(unread): A request with other names than these would only be told that it's out of date.
export mutation join(name: UserName, email: Text, password: Password, code: Text?) by anyone {
  safe to repeat

  claim fails

  fail calls.forbidden("You need an invitation to join.")
}

export mutation sign_in(edit session: Session, email: Text, password: Password) by anyone {
  safe to repeat

  backend.sign_in(edit session, email, password, database)
}

export mutation change_password(
  edit session: Session,
  user: User,
  old_password: Password,
  new_password: Password,
) {
  backend.change_password(edit session, user, old_password, new_password, database, (_, _) => {})
}
