// The record of changes of range, which reviewers and head office can read.
import extra/data_table { Query, ServerPage }
import server/backend { User }
import ../share/amounts { Range, Unit }
import ../share/own_ranges { Period }
import ./access
import ./account { name_of }
import ./records { Effect, LoggedChange }
import ./roles { Role }
import ./state { State }

// With no branch, it was for the whole firm.
pub data LogEntry {
  number: Int,
  changer: Text,
  changed_at: Moment,
  branch_name: Text?,
  period: Period,
  lines: List<ChangedLine>,
  effect: Effect,
}

// With no range, it went back to the firm's.
pub data ChangedLine { name: Text, unit: Unit, range: Range? }

// Gives one page, newest first.
export query list(user: User, db: State, query: Query) -> ServerPage<LogEntry> {
  claim succeeds == (user.role >= Role.reviewer.rank())

  access.check_may_review(user)
  page = query.page_of(db.range_log.all().reversed().keys())
  rows = db.range_log.get_all(page.rows).map(((number, logged)) => entry_for(db, number, logged))
  ServerPage { rows, total: page.total, query: page.query }
}

fn entry_for(db: State, number: Int, logged: LoggedChange) -> LogEntry {
  change = logged.change
  LogEntry {
    number,
    changer: name_of(db, logged.changer_id),
    changed_at: logged.changed_at,
    branch_name: change.branch_id.map(id => {
      (db.branches.get(id) else panic("a branch is never removed")).name
    }),
    period: change.period,
    lines: change.settings.map(setting => {
      line = db.lines.get(setting.line_id) else panic("a line is never removed")
      ChangedLine { name: line.name, unit: line.unit, range: setting.range }
    }),
    effect: logged.effect,
  }
}
