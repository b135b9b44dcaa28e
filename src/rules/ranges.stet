// The rules about changing the firm's ranges, or a branch's own.
import server/private_rows { Reader, read_as }
import server/saved_state { Tx }
import ../book { Book }
import ../facts
import ../roles { Role }
import ../state { State }

pub fn enforce(before: State, after: State, edit tx: Tx) {
  var kept = tx.keeps_rule(
    "own ranges are saved as a real branch's",
    after.own_ranges.all_changes(before.own_ranges, (id, _, row) => {
      before.branches.has(id) and row?.owner == id
    }),
  )
  proved require kept

  kept = tx.keeps_rule(
    "nobody clears a flag by changing a range, where they've filed or explained anything",
    clears_no_own_flag(before, after, tx.user_id),
  )
  proved require kept

  kept = tx.keeps_rule(
    "every change of range is recorded",
    are_unchanged(before, after) or after.range_log.has(before.range_log.size() + 1),
  )
  proved require kept

  kept = tx.keeps_rule(
    "a change of range is recorded for good, in order and in its maker's name",
    after.range_log.all_changes(before.range_log, (number, old_row, new_row) => {
      (none, some(logged)) = (old_row, new_row) else return false
      tx.role >= Role.head_office.rank()
        and number == before.range_log.size() + 1
        and (logged.changer_id, logged.changed_at) == (tx.user_id, tx.now)
    }),
  )
  proved require kept
}

// Whether the firm's ranges and every branch's own are as they were.
pub fn are_unchanged(before: State, after: State) -> Bool {
  are_firms_unchanged(before, after)
    and after.own_ranges.all_changes(before.own_ranges, (_, _, _) => false)
}

fn are_firms_unchanged(before: State, after: State) -> Bool {
  after.lines.all_changes(before.lines, (_, old_line, new_line) => {
    old_line is none or new_line is none or new_line?.normal == old_line?.normal
  })
}

// A change to the firm's range can clear a flag at any branch.
fn clears_no_own_flag(before: State, after: State, user_id: Str) -> Bool {
  if are_firms_unchanged(before, after) {
    after.own_ranges.all_changes(before.own_ranges, (id, _, _) => {
      not clears_own_flag(before, after, read_as(id), user_id)
    })
  } else {
    before.branches.all().keys().all(id => not clears_own_flag(before, after, read_as(id), user_id))
  }
}

fn clears_own_flag(before: State, after: State, reader: Reader, user_id: Str) -> Bool {
  claim result
    == (before.branches.row(reader.owner) is not none
      and after.branches.row(reader.owner) is not none
      and facts.clears_own_flag(before, after, reader.owner, user_id))

  if not (before.branches.has(reader.owner) and after.branches.has(reader.owner)) { return false }
  was = Book.load(before, reader)
  was.contributors.has(user_id) and not was.flags_cleared_in(Book.load(after, reader)).is_empty()
}
