// The rules about who has invited whom.
import server/members
import server/saved_state { Tx }
import ../roles { Role }
import ../state { State }

pub fn enforce(before: State, after: State, edit tx: Tx) {
  kept = tx.keeps_rule(
    "an invitation is saved in its sender's name",
    after.inviters.all_new_values(before.inviters, id => id, id => id == tx.user_id),
  )
  proved require kept

  // This one is checked on every change, and isn't proved. Only head office changes an account's
  // standing, so nobody else's change has to read the invitations.
  tx.guard_rule(
    "no unused invitation outlasts its sender's time at head office",
    tx.role < Role.head_office.rank() or has_no_lapsed_invitation(after, tx.members),
  )
}

fn has_no_lapsed_invitation(db: State, accounts: members.Members) -> Bool {
  db.inviters.all().to_map().all((id, sender_id) => {
    if accounts.get(id)?.invited != true { return true }
    accounts.get(sender_id) is some(sender)
      and not sender.disabled
      and sender.role >= Role.head_office.rank()
  })
}
