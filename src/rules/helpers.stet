// What the rules share. Only `State.rules` may reach a function here that opens a row, as main.stet
// claims.
import server/private_rows { Private, Reader, read_as }
import ../records { BranchTable }

pub fn opened<T: Copy + Owned>(stored: Private<T>) -> T {
  records.open(stored, read_as(stored.owner))
}

// Whether the rule holds of each row that a change adds or edits. It's given the row's key, the row
// as it's saved, and a Reader for the branch that owns it.
pub inline fn all_saved<T: Copy + Owned + Equal>(
  before: BranchTable<T>,
  after: BranchTable<T>,
  rule: fn((Text, Int), T, Reader) -> Bool,
) -> Bool {
  after.all_changes(before, (key, _, new_row) => {
    stored = new_row else return true
    rule(key, opened(stored), read_as(stored.owner))
  })
}
