// The lines of the return, and their normal ranges, which head office sets.
import calls { Edit, Seen }
import server/backend { Now, Staff, Tx, User }
import ../share/amounts { Range, Unit }
import ../share/flags { Figure }
import ../share/months { Month }
import ../share/normal { Normal }
import ../share/own_ranges { Period, Setting }
import ./access
import ./facts
import ./inputs
import ./range_changes
import ./records { Effect, RangeChange }
import ./state { Name, State }

pub data Line { key id: Text, name: Name, unit: Unit, normal: Normal, is_retired: Bool }

fn shown(id: Str, saved: state.Line) -> Line {
  Line {
    id,
    name: saved.name,
    unit: saved.unit,
    normal: saved.normal,
    is_retired: saved.is_retired,
  }
}

// Gives the lines in the order that they were added, which is their order on a return.
pub fn all(db: State) -> List<Line> {
  claim every line in result { identical(db.lines.row(line.id)?.normal, some(line.normal)) }
  claim every line in result { db.lines.row(line.id)?.is_retired == line.is_retired }
  claim every id: Text {
    db.lines.row(id) is none or any line in result { line.id == id }
  }

  db.lines.all().to_list().map(((id, line)) => shown(id, line))
}

export query list(_: Staff, db: State) -> List<Line> { all(db) }

export mutation add(
  _: Staff,
  edit db: State,
  edit tx: Tx,
  name: Name,
  unit: Unit,
  range: Range,
) -> Text {
  claim every month: Month {
    if succeeds { db.lines.row(result)?.normal.in_month(month) == range }
  }

  id = tx.new_id()
  check_name_is_free(db, id, name)
  db.lines.insert(id, state.Line { name, unit, normal: Normal { first: range } })
  id
}

export mutation rename(_: Staff, edit db: State, id: Text, name: Edit<Name>) -> Name {
  var line = find(db, id)
  line.name = name.over(line.name)
  check_name_is_free(db, id, line.name)
  db.lines.put(id, line)
  line.name
}

// Says what `change_range` would do.
export query preview_range(
  staff: Staff,
  db: State,
  now: Now,
  id: Text,
  start: Month,
  range: Range,
) -> Effect {
  var trial = copy db

  // allow(lost-edit): A preview saves nothing.
  change = write_range(edit trial, now, id, start, range)
  range_changes.effect_of(User.of_staff(staff), db, trial, change)
}

export mutation change_range(
  staff: Staff,
  edit db: State,
  edit tx: Tx,
  seen: Seen<Line>,
  start: Month,
  range: Range,
  told: Effect,
) {
  spec id = seen.value.id
  claim every month: Month {
    if succeeds {
      db.lines.row(id)?.normal.in_month(month)
        == if month < start { (old db).lines.row(id)?.normal.in_month(month) } else { some(range) }
    }
  }

  claim if succeeds { db.lines.differs_only_at((old db).lines, id) }
  claim identical(db.own_ranges, (old db).own_ranges)
  claim if succeeds {
    db.range_log.row((old db).range_log.size() + 1) is some(logged)
      and logged.effect == told
      and logged.change.branch_id is none
      and logged.change.period.first_month == start
      and logged.change.period.last_month is none
      and logged.change.settings.size == 1
      and (logged.change.settings[0].line_id, logged.change.settings[0].range) == (id, some(range))
  }

  // It closes nothing unless the range is new.
  claim every key: (Text, Int) {
    if succeeds and db.lines.row(id)?.normal == (old db).lines.row(id)?.normal {
      identical(db.explanations.row(key), (old db).explanations.row(key))
    }
  }

  _ = unchanged(db, seen)
  before = copy db
  change = write_range(edit db, tx.now, seen.value.id, start, range)
  spec is_same = db.lines.row(id)?.normal == before.lines.row(id)?.normal
  prove every branch_id: Text {
    every it: Figure {
      not (is_same and facts.is_cleared(before, db, branch_id, it))
    }
  }

  range_changes.conclude(access.author(staff, tx), before, edit db, tx.now, change, told)
}

fn write_range(edit db: State, now: Moment, id: Str, start: Month, range: Range) -> RangeChange {
  var line = find(db, id)
  inputs.check_is_near(start, now)
  line.normal = line.normal.changed_from(start, range)
  db.lines.put(id, line)
  RangeChange {
    branch_id: none,
    period: Period { first_month: start },
    settings: [Setting { line_id: id, range }],
  }
}

// New returns leave out a retired line. Its figures stay on the returns that had it.
export mutation set_retired(_: Staff, edit db: State, seen: Seen<Line>, is_retired: Bool) {
  var line = unchanged(db, seen)
  line.is_retired = is_retired
  db.lines.put(seen.value.id, line)
}

fn find(db: State, id: Str) -> state.Line {
  db.lines.get(id) else fail calls.not_found("There's no such line.")
}

fn unchanged(db: State, seen: Seen<Line>) -> state.Line {
  line = find(db, seen.value.id)
  seen.check_unchanged(shown(seen.value.id, line))
  line
}

fn check_name_is_free(db: State, id: Str, name: Str) {
  if all(db).any(line => line.id != id and inputs.is_same_name(line.name, name)) {
    fail calls.invalid("There's already a line with that name.", field: "name")
  }
}
