// A reviewer's work.
import server/backend { Tx, User }
import ../share/terms { Status }
import ./access
import ./explanations
import ./notices
import ./records { Reason }
import ./state { State }

export mutation accept(user: User, edit db: State, edit tx: Tx, branch_id: Text, number: Int) {
  claim if succeeds { only_decides(old db, db, branch_id, number, :accepted) }

  access.check_may_decide(db, user, branch_id, number)
  explanations.close(user, edit db, tx.now, branch_id, number, :accepted)
}

// Returns an explanation to its branch, which has to be told why.
export mutation send_back(
  user: User,
  edit db: State,
  edit tx: Tx,
  branch_id: Text,
  number: Int,
  note: Reason,
) {
  claim if succeeds { only_decides(old db, db, branch_id, number, :returned) }

  access.check_may_decide(db, user, branch_id, number)
  explanations.close(user, edit db, tx.now, branch_id, number, :returned, note)
  notices.tell_managers(db, edit tx, branch_id, number)
}

// Whether that explanation now has this status, and no other has changed.
pub spec fn only_decides(
  before: State,
  after: State,
  branch_id: Text,
  number: Int,
  status: Status,
) -> Bool {
  records.saved(after.explanations, branch_id, number)?.status == status
    and after.explanations.differs_only_at(before.explanations, (branch_id, number))
}
