// Who may see and do what. Queries and mutations get their rows from these functions, and don't
// test the user themselves.
import server/backend { User }
import ./roles { Role }

pub fn may_review(user: User) -> Bool { user.role >= Role.reviewer.rank() }
pub fn may_set_up(user: User) -> Bool { user.role >= Role.head_office.rank() }
