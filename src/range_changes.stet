// What a change of range does to the figures that are already filed, whether it's to the firm's
// range or a branch's own.
import calls
import server/backend { User }
import ./access
import ./records { Effect, RangeChange }
import ./state { State }

// `after` differs from `before` only in its ranges. This fails if the user may not make the change.
pub fn effect_of(user: User, before: State, after: State, change: RangeChange) -> Effect {
  verdicts = branches_for(before, change).map(id => verdict_for(user, before, after, id))
  Effect {
    newly_flagged: verdicts.sum(it => it.effect.newly_flagged),
    cleared: verdicts.sum(it => it.effect.cleared),
  }
}

// Ends a change whose ranges have been written to `db`. A branch may have filed since the user was
// told what it would do, and then nothing is saved.
pub fn conclude(user: User, before: State, db: State, change: RangeChange, told: Effect) {
  if effect_of(user, before, db, change) != told {
    fail calls.invalid("Those counts have changed since you saw them. Try again for the new ones.")
  }
}

fn branches_for(db: State, change: RangeChange) -> List<Text> {
  if change.branch_id is some(id) { [id] } else { db.branches.all().keys() }
}

// What a change does at one branch.
data Verdict { effect: Effect }

fn verdict_for(user: User, before: State, after: State, branch_id: Str) -> Verdict {
  (was, now) = (access.book(before, user, branch_id), access.book(after, user, branch_id))
  cleared = was.flags_cleared_in(now)
  if not cleared.is_empty() { access.check_may_clear_flags(user, was) }

  // A figure is newly flagged if undoing the change would clear it.
  Verdict {
    effect: Effect { newly_flagged: now.flags_cleared_in(was).size, cleared: cleared.size },
  }
}
