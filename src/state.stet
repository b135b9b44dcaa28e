// What the server saves, and the rules that every change has to follow.
import json { Json }
import server/members
import server/saved_state
import server/store
import ../share/amounts { Unit }
import ../share/months { Month }
import ../share/normal { Normal }
import ./roles { Role }

// A form shows the message that follows each `where`.
pub type Name = Text
  where not it.is_blank() and it.char_count() <= 100, "Enter a name of up to 100 characters."

// A branch owes a return for each month from its first, until it closes.
pub data Branch { name: Name, first_month: Month, last_month: Month? = none }
  where first_month <= (last_month else first_month), "The last return can't be before the first."

pub Branch is Json

pub data Line { name: Name, unit: Unit, normal: Normal, is_retired: Bool = false }

pub type State {
  // By user id. Others are shown these, and not email addresses.
  pub names: store.Table<Text, Name> = store.Table(),
  pub branches: store.Table<Text, Branch> = store.Table(),  // by id
  pub postings: store.Table<Text, Text> = store.Table(),    // a manager's branch id, by user id
  pub lines: store.Table<Text, Line> = store.Table(),       // by id
}

pub State is store.Tables

pub const database = saved_state.Database<State>.new()

// Users sign in with an email address that they've shown is theirs. Their session is in a cookie.
pub const store_options: saved_state.Options = saved_state.Options {
  members: members.Options {
    token_transport: :cookie,
    names: :confirmed_emails,
    // This lets someone at head office disable a colleague there who has left.
    top_role: Role.head_office.rank(),
  },
}

pub State is saved_state.Stored {
  keeps_members = true
  keeps_jobs = true
  staff_role = Role.head_office.rank()  // The lowest rank for an export that takes `Staff`.

  // This runs after every change, and nothing is saved if a rule is broken. Each `proved require`
  // also has `stet prove` show that no mutation ever breaks that rule.
  fn rules(before: State, after: State, edit tx: saved_state.Tx) {
    State { names, branches, postings, lines } = after

    is_set_up_unchanged = names.all_changes(before.names, (id, _, _) => id == tx.user_id)
      and branches.all_changes(before.branches, (_, _, _) => false)
      and postings.all_changes(before.postings, (_, _, _) => false)
      and lines.all_changes(before.lines, (_, _, _) => false)
    kept_set_up = tx.keeps_rule(
      "only head office changes the set-up",
      is_set_up_unchanged or tx.role >= Role.head_office.rank(),
    )
    proved require kept_set_up
  }
}
