// Signing in, and a user's own account.
import calls { Edit }
import server/backend { Now, Password, Session, User }
import ./access
import ./roles { Role }
import ./state { database, State }

pub type UserName = state.UserName

// Their name today. A night that's over uses `State.name_on`.
pub fn name_of(db: State, user_id: Str) -> Text { db.names.get(user_id) else "" }

export query my_name(user: User, db: State) -> UserName { own_name(db, user) }

fn own_name(db: State, user: User) -> UserName {
  db.names.get(user.id) else panic("every account has a name")
}

export mutation rename(user: User, edit db: State, now: Now, change: Edit<UserName>) -> UserName {
  name = change.over(own_name(db, user))
  db.set_name(user.id, name, now)
  name
}

export query is_manager(user: User) -> Bool { access.is_manager(user) }
export query is_owner(user: User) -> Bool { user.role >= Role.owner.rank() }

// Accounts only come by invitation, in people.stet, and no page calls this. It's here to refuse a
// request for one. Its name is that request's address, and its parameters are the request's fields.
export mutation join(
  edit _session: Session,
  name: UserName,
  email: Text,
  password: Password,
  code: Text?,
) by anyone {
  safe to repeat

  _ = (name, email, password, code)
  fail calls.forbidden("You need an invitation to join.")
}

export mutation sign_in(edit session: Session, email: Text, password: Password) by anyone {
  safe to repeat

  backend.sign_in(edit session, email, password, database)
}

export mutation change_password(
  edit session: Session,
  user: User,
  old_password: Password,
  new_password: Password,
) {
  backend.change_password(edit session, user, old_password, new_password, database, (_, _) => {})
}
