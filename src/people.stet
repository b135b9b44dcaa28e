// What head office does to other people's accounts. Nobody can change their own, so someone is
// always left in charge.
//
// Nothing here sets a password or an address, since whoever can do that can sign in as anyone, and
// read what's private to them. People choose their own passwords, by a link that's mailed to them.
import calls { Edit }
import server/backend { After, Staff, Tx }
import server/members
import server/password_reset
import ./account
import ./account { UserName }
import ./account_mail
import ./roles
import ./roles { Role }
import ./state { database, State }

// If the role went to whoever joined first, a stranger could take over a new server. If no admin
// can sign in, a new ADMIN_EMAIL adds another, who can then disable the old ones.
pub fn add_first_admin() {
  members.add_admin_from_env_with(
    "ADMIN_EMAIL",
    "ADMIN_PASSWORD",
    database,
    Role.head_office.rank(),
    (draft, admin) => { draft.state.names.insert(admin.id, "Head office") },
  )
}

// Only a manager has a branch.
pub data Job { role: Role, branch_id: Text? = none }

// Names needn't be unique, so this has the address too.
pub data Inviter { name: Text, email: Text }

pub data Person {
  key id: Text,
  name: Text,
  email: Text,
  job: Job,
  invited_by: Inviter?,
  is_invited: Bool,
  is_disabled: Bool,
  may_change: Bool,
}

export query list(staff: Staff) -> List<Person> {
  database.members().list().items.map(member => Person {
    id: member.id,
    name: account.name_of(database.state(), member.id),
    email: member.name,
    job: job_of(database.state(), member.id, member.role),
    invited_by: inviter_of(database.state(), member.id),
    is_invited: member.invited,
    is_disabled: member.disabled,
    may_change: member.id != staff.id,
  })
}

fn inviter_of(db: State, id: Str) -> Inviter? {
  sender = try database.members().get(try db.inviters.get(id))
  Inviter { name: account.name_of(db, sender.id), email: sender.name }
}

// Adds a member, and mails them a link. Until they've used it, inviting them again sends a new one.
// Checking the mail settings needs a port, which a transaction can't use. So this returns `After`,
// and Invitation's `save` is the transaction.
export mutation invite(_: Staff, name: UserName, email: Text, job: Job) -> After<Invitation, ()> {
  account_mail.check_can_send()
  After(Invitation { name, email, job })
}

data Invitation { name: UserName, email: Text, job: Job }

Invitation is backend.Change {
  fn save(self, staff: Staff, edit db: State, edit tx: Tx) {
    member = password_reset.invite(edit tx, @email, members.as_staff(staff), database)
    give_job(staff, edit db, edit tx, member.id, @job)
    db.names.put(member.id, @name)
    db.inviters.put(member.id, tx.user_id)
  }
}

// Removes someone who hasn't accepted, which ends their link and frees their address.
export mutation withdraw(staff: Staff, edit db: State, edit tx: Tx, id: Text) {
  remove_invitee(staff, edit db, edit tx, id)
}

fn remove_invitee(staff: Staff, edit db: State, edit tx: Tx, id: Str) {
  members.withdraw_invitation(edit tx, id, members.as_staff(staff), database)
  db.names.remove(id)
  db.postings.remove(id)
  db.inviters.remove(id)
}

// Otherwise someone who is leaving head office could come back under another address of theirs.
fn withdraw_invitations_from(staff: Staff, edit db: State, edit tx: Tx, sender_id: Str) {
  for id, inviter_id in db.inviters.all().to_map() {
    if inviter_id == sender_id and tx.members.get(id)?.invited == true {
      remove_invitee(staff, edit db, edit tx, id)
    }
  }
}

export mutation set_job(
  staff: Staff,
  edit db: State,
  edit tx: Tx,
  id: Text,
  change: Edit<Job>,
) -> Job {
  member = tx.members.get(id) else fail calls.not_found("There's no such person.")
  job = change.over(job_of(db, id, member.role))
  give_job(staff, edit db, edit tx, id, job)
  if job.role is not :head_office { withdraw_invitations_from(staff, edit db, edit tx, id) }

  // Otherwise, repeating an old request would show them their old branch's figures.
  tx.withhold_stored_responses(id)
  job_of(db, id, job.role.rank())
}

fn job_of(db: State, id: Str, rank: Int) -> Job {
  Job { role: roles.with_rank(rank), branch_id: db.postings.get(id) }
}

fn give_job(staff: Staff, edit db: State, edit tx: Tx, id: Str, job: Job) {
  members.set_role(edit tx, id, job.role.rank(), members.as_staff(staff), database)
  if job.role is :manager and job.branch_id is some(branch_id) {
    if not db.branches.has(branch_id) { fail calls.invalid("There's no such branch.") }
    db.postings.put(id, branch_id)
  } else {
    db.postings.remove(id)
  }
}

// For someone who has left. They're signed out and can't sign in, and their rows stay.
export mutation set_disabled(
  staff: Staff,
  edit db: State,
  edit tx: Tx,
  id: Text,
  is_disabled: Bool,
) {
  if is_disabled {
    members.disable(edit tx, id, members.as_staff(staff), database)
    withdraw_invitations_from(staff, edit db, edit tx, id)
  } else {
    members.enable(edit tx, id, members.as_staff(staff), database)
  }
}
