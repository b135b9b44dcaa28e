// A branch's own ranges, which head office sets.
import calls { Seen }
import server/backend { Now, Staff, Tx, User }
import server/private_rows { Private }
import ../share/amounts { Range, Unit }
import ../share/flags { Figure }
import ../share/months { Month }
import ../share/own_ranges { OwnRanges, Period, Setting, is_during }
import ./access
import ./book { Book }
import ./facts
import ./inputs
import ./lines { Line }
import ./range_changes
import ./records { Effect, LoggedChange, RangeChange, saved_ranges }
import ./state { State }

pub data BranchRanges { branch_name: Text, revision: Int, lines: List<LineRanges> }

// The spans are earliest first, and between them they have every month.
pub data LineRanges { id: Text, name: Text, unit: Unit, is_retired: Bool, spans: List<Span> }
pub data Span { first_month: Month?, last_month: Month? = none, range: Range, is_own: Bool }

export query show(staff: Staff, db: State, branch_id: Text) -> BranchRanges {
  book = access.book(db, User.of_staff(staff), branch_id)
  BranchRanges {
    branch_name: book.branch.name,
    revision: book.own_ranges.revision,
    lines: book.lines.values().map(line => LineRanges {
      id: line.id,
      name: line.name,
      unit: line.unit,
      is_retired: line.is_retired,
      spans: spans_of(book, line),
    }),
  }
}

fn spans_of(book: Book, line: Line) -> List<Span> {
  own_changes = book.own_ranges.by_line.get(line.id) else []
  starts = line.normal.changes.map(it => it.start) + own_changes.map(it => it.start)
  var spans = List<Span>()
  var current = Span { first_month: none, range: line.normal.first, is_own: false }
  for start in starts.sorted() {
    (range, is_own) = (book.normal(line.id, start), book.has_own_range(line.id, start))
    if (range, is_own) == (current.range, current.is_own) { continue }
    spans.push(Span { ..current, last_month: months.plus(start, -1) })
    current = Span { first_month: start, range, is_own }
  }

  spans + [current]
}

// Says what `set` would do.
export query preview(
  staff: Staff,
  db: State,
  now: Now,
  branch_id: Text,
  period: Period,
  settings: List<Setting>,
) -> Effect {
  user = User.of_staff(staff)
  var trial = copy db

  // allow(lost-edit): A preview saves nothing.
  change = write(user, edit trial, now, branch_id, period, settings)
  range_changes.effect_of(user, db, trial, change)
}

export mutation set(
  staff: Staff,
  edit db: State,
  edit tx: Tx,
  branch_id: Text,
  revision: Seen<Int>,
  period: Period,
  settings: List<Setting>,
  told: Effect,
) {
  claim if succeeds { are_set(old db, db, branch_id, period, settings) }

  // No other branch's figure is judged any differently.
  claim every id: Text {
    every it: Figure {
      if succeeds and id != branch_id {
        facts.standing(db, id, it) == facts.standing(old db, id, it)
      }
    }
  }

  claim if succeeds {
    range_changes.is_logged(old db, db, LoggedChange {
      change: RangeChange { branch_id, period, settings },
      effect: told,
      changer_id: tx.user_id,
      changed_at: tx.now,
    })
  }

  user = access.author(staff, tx)
  revision.check_unchanged(saved_for(user, db, branch_id).revision)
  before = copy db
  change = write(user, edit db, tx.now, branch_id, period, settings)
  range_changes.conclude(user, before, edit db, tx.now, change, told)
}

fn write(
  user: User,
  edit db: State,
  now: Moment,
  branch_id: Str,
  period: Period,
  settings: [Setting],
) -> RangeChange {
  claim identical(db, State { ..old db, own_ranges: db.own_ranges })
  claim if succeeds {
    are_set(old db, db, branch_id, period, settings)
      and db.own_ranges.differs_only_at((old db).own_ranges, branch_id)
      and db.own_ranges.row(branch_id)?.owner == branch_id
      and db.own_ranges.row(branch_id) != (old db).own_ranges.row(branch_id)
      and db.branches.row(branch_id) is not none
      and identical(result, RangeChange { branch_id, period, settings })
  }

  check_change(db, now, period, settings)
  var own = saved_for(user, db, branch_id)
  spec was = own
  for done, setting in settings {
    invariant has_settings(was, own, period, settings[..done])
    invariant own.revision == was.revision + done

    own.set(period, setting)
  }

  db.own_ranges.put(branch_id, Private(branch_id, own))
  RangeChange { branch_id, period, settings }
}

fn saved_for(user: User, db: State, branch_id: Str) -> OwnRanges {
  records.own_ranges_of(db.own_ranges, access.reader(db, user, branch_id))
}

fn check_change(db: State, now: Moment, period: Period, settings: [Setting]) {
  claim if succeeds {
    every j in 0..settings.size {
      every i in 0..j { settings[i].line_id != settings[j].line_id }
    }
  }

  inputs.check_is_near(period.first_month, now)
  if period.last_month is some(last) { inputs.check_is_near(last, now) }

  line_ids = settings.map(it => it.line_id)
  if line_ids.is_empty() { fail calls.invalid("Choose a range for at least one line.") }
  if not line_ids.all(id => db.lines.has(id)) { fail calls.not_found("There's no such line.") }
  if Set.of(line_ids).size < line_ids.size { fail calls.invalid("Give each line only once.") }
}

// ## What's proved

// Whether the branch's own ranges are as they were but for these settings, and so are the firm's.
pub spec fn are_set(
  before: State,
  after: State,
  branch_id: Text,
  period: Period,
  settings: [Setting],
) -> Bool {
  identical(after.lines, before.lines)
    and has_settings(
      saved_ranges(before.own_ranges, branch_id),
      saved_ranges(after.own_ranges, branch_id),
      period,
      settings,
    )
}

// Whether each setting has overwritten its line in those months, and nothing else has changed.
pub spec fn has_settings(
  was: OwnRanges,
  now: OwnRanges,
  period: Period,
  settings: [Setting],
) -> Bool {
  every month: Month {
    (every it in settings {
      if is_during(period, month) { now.in_month(it.line_id, month) == it.range }
    })
      and every id: Text {
        (is_during(period, month) and any it in settings { it.line_id == id })
          or now.in_month(id, month) == was.in_month(id, month)
      }
  }
}
