// Signing in, and a user's own account.
import calls
import error
import server/backend { Password, Session, Tx, User }
import ../share/role { Role }
import ../share/terms { Terms }
import ./roles
import ./state { database, State }
import ./user_name { name_key, UserName }

// A function that takes this in place of the whole State can't give away an answer or an award.
pub type Names = state.Names

pub fn name_of(names: Names, user_id: Str) -> Text { names.get(user_id) else "" }

pub fn team_names(names: Names, deal: Terms) -> List<Text> {
  deal.team.map(seat => name_of(names, seat.person_id))
}

// Names a new account. Members tell each other apart by name, so it can't be anyone else's. Only an
// admin whom the server's settings add is let off, so that a name never stops it from starting.
pub fn add_name(edit names: Names, tx: Tx, id: Str, name: UserName) {
  is_from_settings = id == tx.user_id and tx.role >= Role.admin.rank()
  if not is_from_settings and names.count_by(it => it.alike, name_key(name)) > 0 {
    refusal = error.bad_request("Someone else has that name. Add an initial to tell them apart.")
    fail error.with_field(refusal, "name")
  }

  names.insert(id, name)
}

export query my_id(user: User) -> Text { user.id }
export query my_name(user: User, db: State) -> Text { name_of(db.names, user.id) }

export query is_head(user: User) -> Bool { roles.may_head(user.role) }
export query is_payroll(user: User) -> Bool { roles.is_payroll(user.role) }
export query is_admin(user: User) -> Bool { user.role >= Role.admin.rank() }

// The only way in is `people.invite`, since a head picks a team by name, and a stranger could join
// under a colleague's. The page never calls this, and anyone who does is told so.
// allow(unread): the parameters stay, so that a call is read as it always was
export mutation join(
  edit session: Session,
  name: UserName,
  email: Text,
  password: Password,
  code: Text?,
) by anyone {
  safe to repeat

  fail calls.forbidden("You need an invitation to join.")
}

export mutation sign_in(edit session: Session, email: Text, password: Password) by anyone {
  safe to repeat

  backend.sign_in(edit session, email, password, database)
}

export mutation change_password(
  edit session: Session,
  user: User,
  old_password: Password,
  new_password: Password,
) {
  backend.change_password(edit session, user, old_password, new_password, database, (_, _) => {})
}
