// Signing in, and a user's own account.
import calls { Edit }
import server/backend { Password, Session, User }
import ./roles { Role }
import ./state { database, State }

pub type UserName = state.UserName
pub type Phone = state.Phone
pub data Profile { name: UserName, phone: Phone }

pub fn name_of(db: State, user_id: Str) -> Text { db.names.get(user_id) else "" }
pub fn phone_of(db: State, user_id: Str) -> Phone { db.phones.get(user_id) else "" }

export query my_name(user: User, db: State) -> Text { name_of(db, user.id) }

export query my_profile(user: User, db: State) -> Profile { profile_of(db, user.id) }

export mutation change_profile(user: User, edit db: State, change: Edit<Profile>) -> Profile {
  changed = change.over(profile_of(db, user.id))
  db.names.put(user.id, changed.name)
  db.phones.put(user.id, changed.phone)
  changed
}

fn profile_of(db: State, user_id: Str) -> Profile {
  name = db.names.get(user_id) else panic("every account is given a name")
  Profile { name, phone: phone_of(db, user_id) }
}

export query is_staff(user: User) -> Bool { user.role >= Role.plumber.rank() }
export query is_boss(user: User) -> Bool { user.role >= Role.boss.rank() }
export query is_sample(user: User, db: State) -> Bool { db.is_sample_person(user.id) }

// Nobody can sign up, and the page never calls this. It tells a direct caller why.
export mutation join(
  edit _: Session,
  name: UserName,
  email: Text,
  password: Password,
  code: Text?,
) by anyone {
  safe to repeat

  _ = (name, email, password, code)  // Callers send these by name.
  fail calls.forbidden("You need an invitation to join.")
}

export mutation sign_in(edit session: Session, email: Text, password: Password) by anyone {
  safe to repeat

  backend.sign_in(edit session, email, password, database)
}

export mutation change_password(
  edit session: Session,
  user: User,
  old_password: Password,
  new_password: Password,
) {
  backend.change_password(edit session, user, old_password, new_password, database, (_, _) => {})
}
