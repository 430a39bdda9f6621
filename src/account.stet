// Signing in, and a user's own account.
import calls
import server/backend { Now, Password, Session, User }
import server/members { Members }
import server/saved_state { Database }
import ./access
import ./roles { Role }
import ./state { database, State }

pub type UserName = state.UserName

pub fn name_of(db: State, user_id: Str) -> UserName { db.names.get(user_id) else "Someone" }

pub data Me { id: Text, name: Text, is_manager: Bool, is_admin: Bool, has_second_manager: Bool }

export query me(user: User, now: Now) -> Me {
  claim succeeds
    and last Database<State>.state returned saved
    and last Database<State>.members returned accounts
    and result == describe(saved.value, accounts.value, user, now)

  describe(database.state().value, database.members().value, user, now)
}

// This uses no port, so that privacy.stet can prove that it gives away no last day.
pub fn describe(db: State, accounts: Members, user: User, now: Moment) -> Me {
  Me {
    id: user.id,
    name: name_of(db, user.id),
    is_manager: access.is_manager(user),
    is_admin: user.role >= Role.admin.rank(),
    has_second_manager: access.has_second_manager(db, accounts, user, now),
  }
}

export mutation sign_in(edit session: Session, email: Text, password: Password) by anyone {
  safe to repeat

  backend.sign_in(edit session, email, password, database)
}

export mutation change_password(
  edit session: Session,
  user: User,
  old_password: Password,
  new_password: Password,
) {
  backend.change_password(edit session, user, old_password, new_password, database, (_, _) => {})
}
