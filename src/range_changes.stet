// What a change of range does to the figures that are already filed, whether it's to the firm's
// range or a branch's own.
import calls
import server/backend { User }
import ../share/months { Month }
import ./access
import ./book { Book }
import ./explanations
import ./records { Effect, LoggedChange, RangeChange }
import ./state { State }

// `after` differs from `before` only in its ranges. This fails if the user may not make the change.
pub fn effect_of(user: User, before: State, after: State, change: RangeChange) -> Effect {
  total(verdicts_on(user, before, after, change))
}

// Ends a change whose ranges have been written to `db`. A branch may have filed since the user was
// told what it would do, and then nothing is saved.
pub fn conclude(
  user: User,
  before: State,
  edit db: State,
  now: Moment,
  change: RangeChange,
  told: Effect,
) {
  verdicts = verdicts_on(user, before, db, change)
  if total(verdicts) != told {
    fail calls.invalid("Those counts have changed since you saw them. Try again for the new ones.")
  }

  logged = LoggedChange { change, effect: told, changer_id: user.id, changed_at: now }
  db.range_log.insert(db.range_log.size() + 1, logged)
  for (branch_id, number) in verdicts.flat_map(it => it.needless) {
    explanations.close(user, edit db, now, branch_id, number, :no_longer_needed)
  }
}

// What a change does at one branch. `needless` has the keys of the explanations that it closes.
data Verdict { effect: Effect, needless: List<(Text, Int)> }

fn total(verdicts: [Verdict]) -> Effect {
  Effect {
    newly_flagged: verdicts.sum(it => it.effect.newly_flagged),
    cleared: verdicts.sum(it => it.effect.cleared),
  }
}

fn verdicts_on(user: User, before: State, after: State, change: RangeChange) -> List<Verdict> {
  ids: List<Text> = if change.branch_id is some(id) { [id] } else { before.branches.all().keys() }
  ids.map(id => {
    (was, now) = (access.book(before, user, id), access.book(after, user, id))
    verdict_for(user, was, now, change.period.last_month)
  })
}

fn verdict_for(user: User, was: Book, now: Book, last_month: Month?) -> Verdict {
  cleared = was.flags_cleared_in(now)
  if not cleared.is_empty() { access.check_may_clear_flags(user, was) }

  // One that runs past the change may yet be needed.
  still_flagged = now.flagged()
  needless = was.covers.filter(cover => {
    cover.status is :waiting
      and cover.terms.last_month <= (last_month else cover.terms.last_month)
      and cleared.any(figure => cover.includes(figure))
      and not still_flagged.any(figure => cover.includes(figure))
  })

  // A figure is newly flagged if undoing the change would clear it.
  Verdict {
    effect: Effect { newly_flagged: now.flags_cleared_in(was).size, cleared: cleared.size },
    needless: needless.map(cover => (was.branch_id, cover.number)),
  }
}
