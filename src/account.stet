// Signing in, and a user's own account.
import calls { Edit }
import server/backend { Password, Session, User }
import ./access
import ./roles { Role }
import ./state { database, State, UserName }

pub fn name_of(db: State, user_id: Str) -> Text { db.names.get(user_id) else "" }

pub data Me { id: Text, name: Text, role: Role, is_checker: Bool, is_coordinator: Bool }

export query me(user: User, db: State) -> Me {
  Me {
    id: user.id,
    name: name_of(db, user.id),
    role: roles.with_rank(user.role),
    is_checker: access.is_checker(user.role),
    is_coordinator: access.is_coordinator(user.role),
  }
}

export mutation rename(user: User, edit db: State, change: Edit<Text>) -> Text {
  name = UserName.of(change.over(name_of(db, user.id)))
    else fail calls.invalid("Enter a name of up to 100 characters.")
  db.set_name(user.id, name)
  name
}

// Nobody joins without an invitation. The page never calls this, but whoever does is told why.
export mutation join(
  edit _session: Session,
  name: UserName,
  email: Text,
  password: Password,
  code: Text?,
) by anyone {
  safe to repeat

  _ = (name, email, password, code)  // Under other names, a request would be refused as malformed.
  fail calls.forbidden("You need an invitation to join.")
}

export mutation sign_in(edit session: Session, email: Text, password: Password) by anyone {
  safe to repeat

  backend.sign_in(edit session, email, password, database)
}

export mutation change_password(
  edit session: Session,
  user: User,
  old_password: Password,
  new_password: Password,
) {
  backend.change_password(edit session, user, old_password, new_password, database, (_, _) => {})
}
