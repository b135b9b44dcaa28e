// The first screen depends on who is looking.
import server/backend { Now, User }
import ../share/months { month_of }
import ./access
import ./overview { Overview, overview_for }
import ./queue { Queue, queue_for }
import ./state { State }

pub data Progress { has_lines: Bool, has_branches: Bool, has_managers: Bool }
pub type Home = setting_up(Progress) | review(Queue) | branch(Overview) | no_branch

export query show(user: User, db: State, now: Now) -> Home {
  progress = Progress {
    has_lines: db.lines.size() > 0,
    has_branches: db.branches.size() > 0,
    has_managers: db.postings.size() > 0,
  }

  is_in_use =
    (progress.has_lines and progress.has_managers) or db.filings.size() + db.explanations.size() > 0
  if access.may_set_up(user) and not is_in_use { return :setting_up(progress) }
  if access.may_review(user) { return :review(queue_for(db, user, month_of(now))) }
  branch_id = access.own_branch(db, user) else return :no_branch
  :branch(overview_for(db, user, branch_id, month_of(now)))
}
