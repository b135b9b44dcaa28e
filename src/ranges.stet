// A branch's own ranges, which head office sets.
import calls { Seen }
import server/backend { Now, Staff, Tx, User }
import server/private_rows { Private }
import ../share/amounts { Range, Unit }
import ../share/months { Month }
import ../share/own_ranges { OwnRanges, Period, Setting }
import ./access
import ./book { Book }
import ./inputs
import ./lines { Line }
import ./range_changes
import ./records { Effect, RangeChange }
import ./state { State }

pub data BranchRanges { branch_name: Text, revision: Int, lines: List<LineRanges> }

// The spans are earliest first, and between them they have every month.
pub data LineRanges { id: Text, name: Text, unit: Unit, is_retired: Bool, spans: List<Span> }
pub data Span { first_month: Month?, last_month: Month? = none, range: Range, is_own: Bool }

export query show(staff: Staff, db: State, branch_id: Text) -> BranchRanges {
  book = access.book(db, User.of_staff(staff), branch_id)
  BranchRanges {
    branch_name: book.branch.name,
    revision: book.own_ranges.revision,
    lines: book.lines.values().map(line => LineRanges {
      id: line.id,
      name: line.name,
      unit: line.unit,
      is_retired: line.is_retired,
      spans: spans_of(book, line),
    }),
  }
}

fn spans_of(book: Book, line: Line) -> List<Span> {
  own_changes = book.own_ranges.by_line.get(line.id) else []
  starts = line.normal.changes.map(it => it.start) + own_changes.map(it => it.start)
  var spans = List<Span>()
  var current = Span { first_month: none, range: line.normal.first, is_own: false }
  for start in starts.sorted() {
    (range, is_own) = (book.normal(line.id, start), book.has_own_range(line.id, start))
    if (range, is_own) == (current.range, current.is_own) { continue }
    spans.push(Span { ..current, last_month: months.plus(start, -1) })
    current = Span { first_month: start, range, is_own }
  }

  spans + [current]
}

// Says what `set` would do.
export query preview(
  staff: Staff,
  db: State,
  now: Now,
  branch_id: Text,
  period: Period,
  settings: List<Setting>,
) -> Effect {
  user = User.of_staff(staff)
  var trial = copy db

  // allow(lost-edit): A preview saves nothing.
  change = write(user, edit trial, now, branch_id, period, settings)
  range_changes.effect_of(user, db, trial, change)
}

export mutation set(
  staff: Staff,
  edit db: State,
  edit tx: Tx,
  branch_id: Text,
  revision: Seen<Int>,
  period: Period,
  settings: List<Setting>,
  told: Effect,
) {
  (user, before) = (User.of_staff(staff), copy db)
  revision.check_unchanged(saved_for(user, db, branch_id).revision)
  change = write(user, edit db, tx.now, branch_id, period, settings)
  range_changes.conclude(user, before, edit db, tx.now, change, told)
}

fn write(
  user: User,
  edit db: State,
  now: Moment,
  branch_id: Str,
  period: Period,
  settings: [Setting],
) -> RangeChange {
  check_change(db, now, period, settings)
  var own = saved_for(user, db, branch_id)
  for setting in settings { own.set(period, setting) }
  db.own_ranges.put(branch_id, Private(branch_id, own))
  RangeChange { branch_id, period, settings }
}

fn saved_for(user: User, db: State, branch_id: Str) -> OwnRanges {
  records.own_ranges_of(db.own_ranges, access.reader(db, user, branch_id))
}

fn check_change(db: State, now: Moment, period: Period, settings: [Setting]) {
  inputs.check_is_near(period.first_month, now)
  if period.last_month is some(last) { inputs.check_is_near(last, now) }

  line_ids = settings.map(it => it.line_id)
  if line_ids.is_empty() { fail calls.invalid("Choose a range for at least one line.") }
  if not line_ids.all(id => db.lines.has(id)) { fail calls.not_found("There's no such line.") }
  if Set.of(line_ids).size < line_ids.size { fail calls.invalid("Give each line only once.") }
}
