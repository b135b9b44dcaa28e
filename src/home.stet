// The first screen depends on who is looking.
import server/backend { Now, User }
import ../share/months { month_of }
import ./access
import ./overview { Overview, overview_for }
import ./queue { Queue, are_unseen, queue_for }
import ./readings
import ./roles { Role }
import ./state { State }
import ./summaries

// Which of the first steps head office has taken.
pub data SetUpSteps { has_lines: Bool, has_branches: Bool, has_managers: Bool }
pub type Home = setting_up(SetUpSteps) | review(Queue) | branch(Overview) | no_branch

export query show(user: User, db: State, now: Now) -> Home {
  // Once anything has been sent in, every reviewer gets the queue, and nobody else ever does.
  spec has_rows = db.filings.size() > 0 or db.explanations.size() > 0
  claim if user.role >= Role.reviewer.rank() and has_rows { succeeds and result is :review(_) }
  claim if succeeds and result is :review(shown) {
    user.role >= Role.reviewer.rank()
      and shown.misses_no_flag(db, user)
      and shown.misses_no_ending(db, user, month_of(now))
      and shown.has_nothing_needless(db, user, month_of(now))
      and are_unseen(shown.corrected, db, user)
  }

  claim if succeeds and result is :branch(shown) {
    db.postings.row(user.id) is some(id)
      and readings.are_unexplained(shown.unexplained, db, id)
      and summaries.are_run_out(shown.run_out, db, id, month_of(now))
  }

  done = SetUpSteps {
    has_lines: db.lines.size() > 0,
    has_branches: db.branches.size() > 0,
    has_managers: db.postings.size() > 0,
  }

  is_in_use =
    (done.has_lines and done.has_managers) or db.filings.size() + db.explanations.size() > 0
  if access.may_set_up(user) and not is_in_use { return :setting_up(done) }
  if access.may_review(user) { return :review(queue_for(db, user, month_of(now))) }
  branch_id = access.own_branch(db, user) else return :no_branch
  :branch(overview_for(db, user, branch_id, month_of(now)))
}
