// A branch's own ranges, which head office sets.
import calls
import server/backend { Staff, Tx, User }
import server/private_rows { Private }
import ../share/own_ranges { Period, Setting }
import ./access
import ./inputs
import ./records
import ./state { State }

export mutation set(
  staff: Staff,
  edit db: State,
  edit tx: Tx,
  branch_id: Text,
  period: Period,
  settings: List<Setting>,
) {
  check_change(db, tx.now, period, settings)
  var own = records.own_ranges_of(db.own_ranges, access.reader(db, User.of_staff(staff), branch_id))
  for setting in settings { own.set(period, setting) }
  db.own_ranges.put(branch_id, Private(branch_id, own))
}

fn check_change(db: State, now: Moment, period: Period, settings: [Setting]) {
  inputs.check_is_near(period.first_month, now)
  if period.last_month is some(last) { inputs.check_is_near(last, now) }

  line_ids = settings.map(it => it.line_id)
  if line_ids.is_empty() { fail calls.invalid("Choose a range for at least one line.") }
  if not line_ids.all(id => db.lines.has(id)) { fail calls.not_found("There's no such line.") }
  if Set.of(line_ids).size < line_ids.size { fail calls.invalid("Give each line only once.") }
}
