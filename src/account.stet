// Signing in, and a user's own account.
import calls
import server/backend { Password, Session, User }
import ./access { Duty }
import ./roles { Role }
import ./state { database, State }

pub type UserName = state.UserName

// The page offers what `duties` allows, and never tests a role itself.
pub data Me { id: Text, name: Text, role: Role, duties: List<Duty> }

export query me(user: User, db: State) -> Me {
  Me {
    id: user.id,
    name: db.name_of(user.id),
    role: roles.with_rank(user.role),
    duties: Duty.all.filter(duty => access.may(user, duty)),
  }
}

// Procedures are the factory's own, so an admin invites each person. This only tells anyone who
// tries to join that they can't.
export mutation join(
  edit _session: Session,
  name: UserName,
  email: Text,
  password: Password,
  code: Text?,
) by anyone {
  safe to repeat

  _ = (name, email, password, code)  // These stay, since they're part of the call.
  fail calls.forbidden("You need an invitation to join.")
}

export mutation sign_in(edit session: Session, email: Text, password: Password) by anyone {
  safe to repeat

  backend.sign_in(edit session, email, password, database)
}

export mutation change_password(
  edit session: Session,
  user: User,
  old_password: Password,
  new_password: Password,
) {
  backend.change_password(edit session, user, old_password, new_password, database, (_, _) => {})
}
