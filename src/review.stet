// A reviewer's work.
import calls
import server/backend { Tx, User }
import server/private_rows { Private }
import ../share/terms { Status }
import ./access
import ./account { name_of }
import ./explanations
import ./facts
import ./notices
import ./records { Reason, Sighting }
import ./state { State }

export mutation accept(user: User, edit db: State, edit tx: Tx, branch_id: Text, number: Int) {
  claim if succeeds { only_decides(old db, db, branch_id, number, :accepted) }

  _ = access.book_to_review(db, user, branch_id)
  explanations.close(user, edit db, tx.now, branch_id, number, :accepted)
}

// Returns an explanation to its branch, which has to be told why.
export mutation send_back(
  user: User,
  edit db: State,
  edit tx: Tx,
  branch_id: Text,
  number: Int,
  note: Reason,
) {
  claim if succeeds { only_decides(old db, db, branch_id, number, :returned) }

  _ = access.book_to_review(db, user, branch_id)
  explanations.close(user, edit db, tx.now, branch_id, number, :returned, note)
  notices.tell_managers(db, edit tx, branch_id, number)
}

// Takes a correction off the queue. A filing never changes, so its number and the line are enough
// to say what the reviewer saw.
export mutation mark_seen(
  user: User,
  edit db: State,
  edit tx: Tx,
  branch_id: Text,
  filing_number: Int,
  line_id: Text,
) {
  // That one has now been seen, and no other has.
  claim every it: (Text, Int, Text) {
    if succeeds {
      facts.is_seen(db, it.0, it.1, it.2)
        == (facts.is_seen(old db, it.0, it.1, it.2) or it == (branch_id, filing_number, line_id))
    }
  }

  book = access.book_to_review(db, user, branch_id)
  if not book.awaits_sighting(filing_number, line_id) {
    earlier = book.sightings.get((filing_number, line_id))
      else fail calls.not_found("There's no such correction.")
    fail calls.invalid("{name_of(db, earlier.reviewer_id)} has already marked that as seen.")
  }

  sighting = Sighting { filing_number, line_id, reviewer_id: user.id, seen_at: tx.now }
  db.sightings.insert(
    (branch_id, db.sightings.count_under(branch_id) + 1),
    Private(branch_id, sighting),
  )
}

// Whether that explanation now has this status, and no other has changed.
pub spec fn only_decides(
  before: State,
  after: State,
  branch_id: Text,
  number: Int,
  status: Status,
) -> Bool {
  records.saved(after.explanations, branch_id, number)?.status == status
    and after.explanations.differs_only_at(before.explanations, (branch_id, number))
}
