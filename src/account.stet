// Signing in, and a user's own account.
import calls
import server/backend { Now, Password, Session, User }
import ../share/months { Month, month_of }
import ./access
import ./roles { Role }
import ./state { database, State }

pub type UserName = state.Name

pub fn name_of(db: State, user_id: Str) -> Text { db.names.get(user_id) else "" }

// What every screen needs to know about the person who is using it.
pub data Me {
  name: Text,
  role: Role,
  branch_id: Text?,
  may_review: Bool,
  may_set_up: Bool,
  this_month: Month,
}

export query me(user: User, db: State, now: Now) -> Me {
  Me {
    name: name_of(db, user.id),
    role: roles.with_rank(user.role),
    branch_id: access.own_branch(db, user),
    may_review: access.may_review(user),
    may_set_up: access.may_set_up(user),
    this_month: month_of(now),
  }
}

// People only join by invitation (people.stet). The page never calls this, but anyone who does is
// told why they can't.
export mutation join(
  edit _: Session,
  name: UserName,
  email: Text,
  password: Password,
  code: Text?,
) by anyone {
  safe to repeat

  _ = (name, email, password, code)  // These only give the request its shape.
  fail calls.forbidden("You need an invitation to join.")
}

export mutation sign_in(edit session: Session, email: Text, password: Password) by anyone {
  safe to repeat

  backend.sign_in(edit session, email, password, database)
}

export mutation change_password(
  edit session: Session,
  user: User,
  old_password: Password,
  new_password: Password,
) {
  backend.change_password(edit session, user, old_password, new_password, database, (_, _) => {})
}
