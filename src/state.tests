// These tests break each rule in `State.rules` on purpose. The mutations never do, so nothing else
// would notice if a rule were weakened or removed.
import ../share/amounts { range }
import ../share/months { month }

fn a_branch(name: Name) -> Branch { Branch { name, first_month: month("2026-01") } }

fn a_line(name: Name) -> Line {
  Line { name, unit: :pounds, normal: Normal { first: range(10, 20) } }
}

fn starting_state() -> State {
  var db = State {}
  db.branches.insert("leeds", a_branch("Leeds"))
  db.lines.insert("wages", a_line("Wages"))
  db.postings.insert("ann", "leeds")
  db
}

// Returns whether the rules let someone make this edit to the starting state.
fn is_allowed(user_id: Str, role: Role, make_edit: fn(edit State)) -> Bool {
  before = starting_state()
  var after = copy before, tx = saved_state.fake_tx(user_id, Moment.epoch(), role.rank())
  make_edit(edit after)
  saved_state.run_rules(before, after, edit tx)
  tx.broken_rule is none
}

test "only head office changes the set-up" {
  for role in Role.all {
    may = role is :head_office
    expect is_allowed("ann", role, db => db.names.put("bo", "Bo")) == may
    expect is_allowed("ann", role, db => db.branches.put("hull", a_branch("Hull"))) == may
    expect is_allowed("ann", role, db => db.branches.put("leeds", a_branch("Hull"))) == may
    expect is_allowed("ann", role, db => db.postings.put("ann", "york")) == may
    expect is_allowed("ann", role, db => db.lines.put("wages", a_line("Pay"))) == may
  }
}
