// A reviewer's work.
import server/backend { Tx, User }
import ./access
import ./explanations
import ./notices
import ./records { Reason }
import ./state { State }

export mutation accept(user: User, edit db: State, edit tx: Tx, branch_id: Text, number: Int) {
  access.check_may_decide(db, user, branch_id, number)
  explanations.close(user, edit db, tx.now, branch_id, number, :accepted)
}

// Returns an explanation to its branch, which has to be told why.
export mutation send_back(
  user: User,
  edit db: State,
  edit tx: Tx,
  branch_id: Text,
  number: Int,
  note: Reason,
) {
  access.check_may_decide(db, user, branch_id, number)
  explanations.close(user, edit db, tx.now, branch_id, number, :returned, note)
  notices.tell_managers(db, edit tx, branch_id, number)
}
