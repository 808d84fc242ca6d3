// Signing in, and a user's own account.
import calls { Edit }
import unicode
import server/backend { Now, Password, Session, User }
import ./access
import ./state { database, State }

pub type UserName = state.UserName

pub fn name_of(db: State, user_id: Str) -> UserName { db.names.get(user_id) else "A former member" }

export query my_name(user: User, db: State) -> UserName { name_of(db, user.id) }

export mutation rename(user: User, edit db: State, change: Edit<UserName>) -> UserName {
  claim if succeeds and (old db).names.row(user.id) != result {
    every id: Text {
      if id != user.id and db.names.row(id) is some(other) { name_key(other) != name_key(result) }
    }
  }

  name = change.over(name_of(db, user.id))
  if db.names.get(user.id) != name { check_new_name(db, user, name) }
  db.names.put(user.id, name)
  name
}

fn check_new_name(db: State, user: User, name: Str) {
  wanted = name_key(name)
  if wanted == name_key("Coordinator") and not access.is_coordinator(user) {
    fail calls.invalid("Only a coordinator can be called Coordinator.")
  }

  if db.names.all().to_list().any(((id, other)) => id != user.id and name_key(other) == wanted) {
    fail calls.invalid("Someone else already has that name.")
  }
}

// Two names have the same key if they differ only in case and extra spaces.
fn name_key(name: Str) -> Text { unicode.name_key(unicode.words(name).join(" ")) }

export query wants_appeals(user: User, db: State) -> Bool { not db.appeals_off.has(user.id) }

export mutation set_appeals(user: User, edit db: State, now: Now, are_wanted: Bool) {
  if are_wanted { db.appeals_off.remove(user.id) } else { db.appeals_off.put(user.id, now) }
}

export query is_coordinator(user: User) -> Bool { access.is_coordinator(user) }

// No stranger gets in, since any member can take a shift and so learn the way to a nest. The only
// way to join is `people.invite`. The page never calls this. It's kept, with the arguments that it
// has always taken, so that any other caller is told why.
export mutation join(
  edit _session: Session,
  name: UserName,
  email: Text,
  password: Password,
  code: Text?,
) by anyone {
  safe to repeat

  _ = (name, email, password, code)
  fail calls.forbidden("You need an invitation to join.")
}

export mutation sign_in(edit session: Session, email: Text, password: Password) by anyone {
  safe to repeat

  backend.sign_in(edit session, email, password, database)
}

export mutation change_password(
  edit session: Session,
  user: User,
  old_password: Password,
  new_password: Password,
) {
  backend.change_password(edit session, user, old_password, new_password, database, (_, _) => {})
}
