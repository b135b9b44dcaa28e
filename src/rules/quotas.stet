// Limits what a branch can add with no review. Nothing is deleted, and a reviewer's screens read
// every branch, so one manager could otherwise send more than those have the memory for.
import server/private_rows { Reader, read_as }
import server/saved_state { Tx }
import ../records { BranchTable, Explanation, Filing, all_of }
import ../state { State }

// This lets a new branch catch up on 25 months of 20 lines, and explain each figure by itself.
const max_rows = 500
const thirty_days = 720h

// These are checked on every change, and aren't proved. No mutation tests them, so a manager who
// reaches one is shown its message.
pub fn enforce(before: State, after: State, edit tx: Tx) {
  tx.guard_rule(
    "a branch can't pile up filings",
    after.filings.all_new_values(
      before.filings,
      it => it.owner,
      id => filings_fit(after.filings, read_as(id), tx.now),
    ),
    message: "A branch can file and correct its returns up to 500 times in 30 days.",
  )

  tx.guard_rule(
    "a branch can't pile up explanations",
    after.explanations.all_new_values(
      before.explanations,
      it => it.owner,
      id => explanations_fit(after.explanations, read_as(id), tx.now),
    ),
    message: "A branch can have up to 500 explanations that are waiting or were lately withdrawn.",
  )
}

fn filings_fit(table: BranchTable<Filing>, reader: Reader, now: Moment) -> Bool {
  all_of(table, reader).count(it => now - it.filed_at < thirty_days) <= max_rows
}

fn explanations_fit(table: BranchTable<Explanation>, reader: Reader, now: Moment) -> Bool {
  unreviewed = all_of(table, reader).count(it => {
    it.status is :waiting or (it.status is :withdrawn and now - it.sent_at < thirty_days)
  })

  unreviewed <= max_rows
}
