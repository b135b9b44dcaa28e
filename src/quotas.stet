// Limits what a branch can add with no review. Nothing is deleted, and a reviewer's screens read
// every branch, so one manager could otherwise send more than those have the memory for.
import server/private_rows { Reader }
import ./records { BranchTable, Explanation, Filing, all_of }

// This lets a new branch catch up on 25 months of 20 lines, and explain each figure by itself.
const max_rows = 500
const thirty_days = 720h

pub fn filings_fit(table: BranchTable<Filing>, reader: Reader, now: Moment) -> Bool {
  all_of(table, reader).count(it => now - it.filed_at < thirty_days) <= max_rows
}

pub fn explanations_fit(table: BranchTable<Explanation>, reader: Reader, now: Moment) -> Bool {
  unreviewed = all_of(table, reader).count(it => {
    it.status is :waiting or (it.status is :withdrawn and now - it.sent_at < thirty_days)
  })

  unreviewed <= max_rows
}
