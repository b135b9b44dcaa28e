// Head office's list of branches.
import calls { Edit }
import unicode
import server/backend { Staff, Tx }
import ../share/months { Month }
import ./inputs
import ./state { Name, State }

pub type Branch = state.Branch
pub data ListedBranch { key id: Text, details: Branch }

export query list(_: Staff, db: State) -> List<ListedBranch> {
  listed = db.branches.all().map(row => ListedBranch { id: row.key(), details: row.value() })
  listed.sorted_by(branch => unicode.name_key(branch.details.name))
}

export mutation add(_: Staff, edit db: State, edit tx: Tx, name: Name, first_month: Month) -> Text {
  id = tx.new_id()
  branch = Branch { name, first_month }
  check_details(db, id, branch, tx.now)
  db.branches.insert(id, branch)
  id
}

// allow(mass-assignment): Head office may set every field of a branch.
export mutation update(
  _: Staff,
  edit db: State,
  edit tx: Tx,
  id: Text,
  change: Edit<Branch>,
) -> Branch {
  branch = change.over(db.branches.get(id) else fail calls.not_found("There's no such branch."))
  check_details(db, id, branch, tx.now)
  db.branches.put(id, branch)
  branch
}

fn check_details(db: State, id: Str, branch: Branch, now: Moment) {
  for row in db.branches.all() {
    if row.key() != id and inputs.is_same_name(row.value().name, branch.name) {
      fail calls.invalid("There's already a branch with that name.", field: "name")
    }
  }

  saved = db.branches.get(id)
  if saved?.first_month != branch.first_month { inputs.check_is_near(branch.first_month, now) }
  if branch.last_month is some(last) and saved?.last_month != last {
    inputs.check_is_near(last, now)
  }
}
