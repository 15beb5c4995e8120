// Signing in, and a user's own account.
import calls { Edit }
import server/backend { Password, Session, User }
import ./names { is_respelling, may_be_given }
import ./roles { Role }
import ./state { database, State }

pub type UserName = state.UserName

// Only someone whose invitation was withdrawn has no name.
pub fn name_of(db: State, user_id: Str) -> UserName {
  db.names.get(user_id) else "Someone who left"
}

// The page uses the last two to offer only what the server would allow.
pub data Me { name: UserName, is_officer: Bool, is_admin: Bool }

export query me(user: User, db: State) -> Me {
  Me {
    name: name_of(db, user.id),
    is_officer: user.role >= Role.officer.rank(),
    is_admin: user.role >= Role.admin.rank(),
  }
}

export mutation rename(user: User, edit db: State, change: Edit<UserName>) -> UserName {
  spec had = name_of(old db, user.id)
  claim succeeds
    == (change.over(had) returns wanted
      and (wanted == had or may_be_given(wanted))
      and (is_respelling(had, wanted) or not (old db).is_anothers_name(user.id, wanted)))

  claim if succeeds {
    change.over(had) == result and db.names.row(user.id) == result
  }

  was = name_of(db, user.id)
  name = change.over(was)
  names.check(:person, name, own: was, others: db.others_names(user.id))
  db.names.put(user.id, name)
  name
}

// People only join by invitation (people.stet). The page doesn't call this, and anyone who does is
// told why they can't.
export mutation join(
  edit _session: Session,
  name: UserName,
  email: Text,
  password: Password,
  code: Text?,
) by anyone {
  safe to repeat

  // A request names these fields, and without them would be refused as malformed instead.
  _ = (name, email, password, code)
  fail calls.forbidden("You need an invitation to join.")
}

export mutation sign_in(edit session: Session, email: Text, password: Password) by anyone {
  safe to repeat

  backend.sign_in(edit session, email, password, database)
}

export mutation change_password(
  edit session: Session,
  user: User,
  old_password: Password,
  new_password: Password,
) {
  backend.change_password(edit session, user, old_password, new_password, database, (_, _) => {})
}
