// What the server saves, and the rules that every change has to follow.
import json { Json }
import server/members
import server/private_rows { Private }
import server/saved_state
import server/store
import ../share/amounts { Unit }
import ../share/months { Month }
import ../share/normal { Normal }
import ../share/own_ranges { OwnRanges }
import ./records { BranchTable, Explanation, Filing, LoggedChange, Sighting }
import ./roles { Role }
import ./rules/explanations
import ./rules/filings
import ./rules/invitations
import ./rules/quotas
import ./rules/ranges
import ./rules/reviews
import ./rules/set_up

// A form shows the message that follows each `where`.
pub type Name = Text
  where not it.is_blank() and it.char_count() <= 100, "Enter a name of up to 100 characters."

// A branch owes a return for each month from its first, until it closes.
pub data Branch { name: Name, first_month: Month, last_month: Month? = none }
  where first_month <= (last_month else first_month), "The last return can't be before the first."

pub Branch is Json

pub data Line { name: Name, unit: Unit, normal: Normal, is_retired: Bool = false }

pub type State {
  // By user id. Others are shown these, and not email addresses.
  pub names: store.Table<Text, Name> = store.Table(),
  pub postings: store.Table<Text, Text> = store.Table(),  // a manager's branch id, by user id
  // By user id, who sent their last invitation. An old one may have no row.
  pub inviters: store.Table<Text, Text> = store.Table(),
  pub branches: store.Table<Text, Branch> = store.Table(),
  pub lines: store.Table<Text, Line> = store.Table(),
  pub filings: BranchTable<Filing> = store.Table(),
  pub explanations: BranchTable<Explanation> = store.Table(),
  pub sightings: BranchTable<Sighting> = store.Table(),
  // By branch id. A branch that has never had a range of its own has no row.
  pub own_ranges: store.Table<Text, Private<OwnRanges>> = store.Table(),
  pub range_log: store.Table<Int, LoggedChange> = store.Table(),  // numbered from 1
}

pub State is store.Tables

pub const database = saved_state.Database<State>.new()

// Users sign in with an email address that they've shown is theirs. Their session is in a cookie.
pub const store_options: saved_state.Options = saved_state.Options {
  members: members.Options {
    token_transport: :cookie,
    names: :confirmed_emails,
    // This lets someone at head office disable a colleague there who has left.
    top_role: Role.head_office.rank(),
  },
}

pub State is saved_state.Stored {
  keeps_members = true
  keeps_jobs = true
  staff_role = Role.head_office.rank()  // The lowest rank for an export that takes `Staff`.

  // This runs after every change, and nothing is saved if a rule is broken. Each `proved require`,
  // here and in src/rules/, also has `stet prove` show that no mutation ever breaks that rule.
  fn rules(before: State, after: State, edit tx: saved_state.Tx) {
    // A new table won't compile until it's listed here, as a reminder to give it rules.
    State {
      names: _,
      branches: _,
      postings: _,
      inviters: _,
      lines: _,
      filings: _,
      explanations: _,
      sightings: _,
      own_ranges: _,
      range_log: _,
    } = after

    // This rule has to stay here. Without a `proved require` of its own, this function wouldn't
    // pass the others on to the mutations that have to prove them.
    kept = tx.keeps_rule(
      "only head office changes the set-up",
      set_up.is_unchanged(before, after, tx.user_id) or tx.role >= Role.head_office.rank(),
    )
    proved require kept

    set_up.enforce(before, after, edit tx)
    ranges.enforce(before, after, edit tx)
    invitations.enforce(before, after, edit tx)
    filings.enforce(before, after, edit tx)
    explanations.enforce(before, after, edit tx)
    reviews.enforce(before, after, edit tx)
    quotas.enforce(before, after, edit tx)
  }
}
