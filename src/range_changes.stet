// What a change of range does to the figures that are already filed, whether it's to the firm's
// range or a branch's own.
import calls
import server/backend { User }
import ../share/flags { Cover, Figure }
import ../share/months { Month }
import ./access
import ./explanations
import ./facts
import ./records { Effect, Explanation, LoggedChange, RangeChange }
import ./state { State }

// `after` differs from `before` only in its ranges. This fails if the user may not make the change.
pub fn effect_of(user: User, before: State, after: State, change: RangeChange) -> Effect {
  total(verdicts_on(user, before, after, change))
}

// Ends a change whose ranges have been written to `db`. A branch may have filed since the user was
// told what it would do, and then nothing is saved.
pub fn conclude(
  user: User,
  before: State,
  edit db: State,
  now: Moment,
  change: RangeChange,
  told: Effect,
) {
  claim identical(db, State { ..old db, explanations: db.explanations, range_log: db.range_log })
  claim if succeeds {
    is_logged(old db, db, LoggedChange {
      change,
      effect: told,
      changer_id: user.id,
      changed_at: now,
    })
  }

  claim every id: Text {
    if succeeds and is_for(before, change, id) {
      not facts.clears_own_flag(before, db, id, user.id)
    }
  }

  // It closes just the explanations that are no longer needed.
  claim every key: (Text, Int) {
    if succeeds {
      if is_for(before, change, key.0)
          and is_to_close(before, old db, key, change.period.last_month) {
        is_just_closed(old db, db, key, user.id)
          and not facts.has_contributed(before, key.0, user.id)
      } else {
        identical(db.explanations.row(key), (old db).explanations.row(key))
      }
    }
  }

  verdicts = verdicts_on(user, before, db, change)
  if total(verdicts) != told {
    fail calls.invalid("Those counts have changed since you saw them. Try again for the new ones.")
  }

  logged = LoggedChange { change, effect: told, changer_id: user.id, changed_at: now }
  db.range_log.insert(db.range_log.size() + 1, logged)
  close_all(user, edit db, now, verdicts.flat_map(it => it.needless))
}

fn close_all(user: User, edit db: State, now: Moment, keys: [(Text, Int)]) {
  claim identical(db, State { ..old db, explanations: db.explanations })
  claim if succeeds { has_closed(old db, db, keys, user.id) }

  for done, (branch_id, number) in keys {
    invariant has_closed(old db, db, keys[..done], user.id)

    explanations.close(user, edit db, now, branch_id, number, :no_longer_needed)
  }
}

// What a change does at one branch. `needless` has the keys of the explanations that it closes.
data Verdict { effect: Effect, needless: List<(Text, Int)> }

fn total(verdicts: [Verdict]) -> Effect {
  Effect {
    newly_flagged: verdicts.sum(it => it.effect.newly_flagged),
    cleared: verdicts.sum(it => it.effect.cleared),
  }
}

fn verdicts_on(user: User, before: State, after: State, change: RangeChange) -> List<Verdict> {
  claim every id: Text {
    if succeeds and is_for(before, change, id) {
      not facts.clears_own_flag(before, after, id, user.id)
    }
  }

  claim every key: (Text, Int) {
    if succeeds {
      (any it in result { it.needless.has(key) })
        == (is_for(before, change, key.0)
          and is_to_close(before, after, key, change.period.last_month))
    }
  }

  ids: List<Text> = if change.branch_id is some(id) { [id] } else { before.branches.all().keys() }
  ids.map(id => verdict_for(user, before, after, id, change.period.last_month))
}

fn verdict_for(
  user: User,
  before: State,
  after: State,
  branch_id: Text,
  last_month: Month?,
) -> Verdict {
  claim if succeeds { not facts.clears_own_flag(before, after, branch_id, user.id) }
  claim every key: (Text, Int) {
    if succeeds {
      result.needless.has(key)
        == (key.0 == branch_id and is_to_close(before, after, key, last_month))
    }
  }

  (was, now) = (access.book(before, user, branch_id), access.book(after, user, branch_id))
  cleared = was.flags_cleared_in(now)
  if not cleared.is_empty() { access.check_may_clear_flags(user, was) }

  still_flagged = now.flagged()
  needless =
    was.explanations.filter(it => is_needless(it.cover(), cleared, still_flagged, last_month))
  prove every it in was.explanations {
    is_needless(it.cover(), cleared, still_flagged, last_month)
      == facts.is_needless(before, after, branch_id, it, last_month)
  }

  // A figure is newly flagged if undoing the change would clear it.
  Verdict {
    effect: Effect { newly_flagged: now.flags_cleared_in(was).size, cleared: cleared.size },
    needless: needless.map(it => (branch_id, it.number)),
  }
}

// One that runs past the change may yet be needed.
fn is_needless(
  cover: Cover,
  cleared: [Figure],
  still_flagged: [Figure],
  last_month: Month?,
) -> Bool {
  cover.status is :waiting
    and cover.terms.last_month <= (last_month else cover.terms.last_month)
    and cleared.any(figure => cover.includes(figure))
    and not still_flagged.any(figure => cover.includes(figure))
}

// ## What's proved

// Whether the change is for this branch, or for the whole firm.
pub spec fn is_for(db: State, change: RangeChange, branch_id: Text) -> Bool {
  if change.branch_id is some(id) {
    id == branch_id
  } else {
    db.branches.row(branch_id) is not none
  }
}

// Whether the record has one new entry, which is this one.
pub spec fn is_logged(before: State, after: State, entry: LoggedChange) -> Bool {
  number = before.range_log.size() + 1
  before.range_log.row(number) is none
    and identical(after.range_log.row(number), some(entry))
    and after.range_log.differs_only_at(before.range_log, number)
}

// Whether the branch's explanation that bears this number is no longer needed.
pub spec fn is_to_close(before: State, after: State, key: (Text, Int), last_month: Month?) -> Bool {
  any number: Int {
    records.saved(before.explanations, key.0, number) is some(waiting)
      and waiting.number == key.1
      and facts.is_needless(before, after, key.0, waiting, last_month)
  }
}

spec fn has_closed(before: State, after: State, keys: [(Text, Int)], user_id: Text) -> Bool {
  every key: (Text, Int) {
    if keys.has(key) {
      is_just_closed(before, after, key, user_id)
    } else {
      identical(after.explanations.row(key), before.explanations.row(key))
    }
  }
}

pub spec fn is_just_closed(before: State, after: State, key: (Text, Int), user_id: Text) -> Bool {
  records.saved(before.explanations, key.0, key.1) is some(was)
    and records.saved(after.explanations, key.0, key.1) is some(now)
    and after.explanations.row(key)?.owner == before.explanations.row(key)?.owner
    and was.status == :waiting
    and now.decision?.decider_id == user_id
    and identical(now, Explanation { ..was, status: :no_longer_needed, decision: now.decision })
}
