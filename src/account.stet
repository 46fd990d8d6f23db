// Signing in, and a user's own account.
import calls
import server/backend { Password, Session, User }
import ./records
import ./roles { Role }
import ./state { database, State }

pub type UserName = records.UserName

export query my_name(user: User, db: State) -> Text { db.name_of(user, user.id) }

export query is_lead(user: User) -> Bool { user.role >= Role.lead.rank() }
export query is_admin(user: User) -> Bool { user.role >= Role.admin.rank() }

// People only join by invitation, which people.stet sends. The page never calls this, but a
// stranger who does is told so.
export mutation join(
  edit session: Session,
  name: UserName,
  email: Text,
  password: Password,
  code: Text?,
) by anyone {
  safe to repeat

  _ = (session, name, email, password, code)  // A call is still read as it always was.
  fail calls.forbidden("You need an invitation to join.")
}

export mutation sign_in(edit session: Session, email: Text, password: Password) by anyone {
  safe to repeat

  backend.sign_in(edit session, email, password, database)
}

export mutation change_password(
  edit session: Session,
  user: User,
  old_password: Password,
  new_password: Password,
) {
  backend.change_password(edit session, user, old_password, new_password, database, (_, _) => {})
}
