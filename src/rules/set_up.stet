// The rules about lines, branches and who manages them. `State.rules` itself has the one that
// keeps all of these for head office.
import server/saved_state { Tx }
import ../state { State }

pub fn enforce(before: State, after: State, edit tx: Tx) {
  // Returns and explanations refer to a branch by its id.
  var kept = tx.keeps_rule(
    "a branch is never deleted",
    after.branches.all_changes(before.branches, (_, _, branch) => branch is not none),
  )
  proved require kept

  // They refer to a line by its id too, and a figure is saved without its unit.
  kept = tx.keeps_rule(
    "a line is never deleted, and keeps its unit",
    after.lines.all_changes(before.lines, (_, old_line, new_line) => {
      old_line is none or new_line?.unit == old_line?.unit
    }),
  )
  proved require kept

  kept = tx.keeps_rule(
    "a manager is posted to a real branch",
    after.postings.all_new_values(before.postings, id => id, id => after.branches.has(id)),
  )
  proved require kept
}

// The user's own name doesn't count, since a new account saves that.
pub fn is_unchanged(before: State, after: State, user_id: Str) -> Bool {
  after.names.all_changes(before.names, (id, _, _) => id == user_id)
    and after.branches.all_changes(before.branches, (_, _, _) => false)
    and after.postings.all_changes(before.postings, (_, _, _) => false)
    and after.inviters.all_changes(before.inviters, (_, _, _) => false)
    and after.lines.all_changes(before.lines, (_, _, _) => false)
    and after.own_ranges.all_changes(before.own_ranges, (_, _, _) => false)
}
