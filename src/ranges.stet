// A branch's own ranges, which head office sets.
import calls
import server/backend { Now, Staff, Tx, User }
import server/private_rows { Private }
import ../share/own_ranges { Period, Setting }
import ./access
import ./inputs
import ./range_changes
import ./records { Effect, RangeChange }
import ./state { State }

// Says what `set` would do.
export query preview(
  staff: Staff,
  db: State,
  now: Now,
  branch_id: Text,
  period: Period,
  settings: List<Setting>,
) -> Effect {
  user = User.of_staff(staff)
  var trial = copy db

  // allow(lost-edit): A preview saves nothing.
  change = write(user, edit trial, now, branch_id, period, settings)
  range_changes.effect_of(user, db, trial, change)
}

export mutation set(
  staff: Staff,
  edit db: State,
  edit tx: Tx,
  branch_id: Text,
  period: Period,
  settings: List<Setting>,
  told: Effect,
) {
  (user, before) = (User.of_staff(staff), copy db)
  change = write(user, edit db, tx.now, branch_id, period, settings)
  range_changes.conclude(user, before, edit db, tx.now, change, told)
}

fn write(
  user: User,
  edit db: State,
  now: Moment,
  branch_id: Str,
  period: Period,
  settings: [Setting],
) -> RangeChange {
  check_change(db, now, period, settings)
  var own = records.own_ranges_of(db.own_ranges, access.reader(db, user, branch_id))
  for setting in settings { own.set(period, setting) }
  db.own_ranges.put(branch_id, Private(branch_id, own))
  RangeChange { branch_id, period, settings }
}

fn check_change(db: State, now: Moment, period: Period, settings: [Setting]) {
  inputs.check_is_near(period.first_month, now)
  if period.last_month is some(last) { inputs.check_is_near(last, now) }

  line_ids = settings.map(it => it.line_id)
  if line_ids.is_empty() { fail calls.invalid("Choose a range for at least one line.") }
  if not line_ids.all(id => db.lines.has(id)) { fail calls.not_found("There's no such line.") }
  if Set.of(line_ids).size < line_ids.size { fail calls.invalid("Give each line only once.") }
}
