// What the server saves, and the rules that every change has to follow.
import json { Json }
import server/members
import server/private_rows { Private, Reader, read_as }
import server/saved_state
import server/store
import ../share/amounts { Unit }
import ../share/flags
import ../share/months { Month }
import ../share/normal { Normal }
import ../share/own_ranges { OwnRanges }
import ./book { Book }
import ./corrections
import ./facts
import ./quotas
import ./records { BranchTable, Explanation, Filing, LoggedChange, Sighting, open }
import ./roles { Role }

// A form shows the message that follows each `where`.
pub type Name = Text
  where not it.is_blank() and it.char_count() <= 100, "Enter a name of up to 100 characters."

// A branch owes a return for each month from its first, until it closes.
pub data Branch { name: Name, first_month: Month, last_month: Month? = none }
  where first_month <= (last_month else first_month), "The last return can't be before the first."

pub Branch is Json

pub data Line { name: Name, unit: Unit, normal: Normal, is_retired: Bool = false }

pub type State {
  // By user id. Others are shown these, and not email addresses.
  pub names: store.Table<Text, Name> = store.Table(),
  pub postings: store.Table<Text, Text> = store.Table(),  // a manager's branch id, by user id
  // By user id, who sent their last invitation. An old one may have no row.
  pub inviters: store.Table<Text, Text> = store.Table(),
  pub branches: store.Table<Text, Branch> = store.Table(),
  pub lines: store.Table<Text, Line> = store.Table(),
  pub filings: BranchTable<Filing> = store.Table(),
  pub explanations: BranchTable<Explanation> = store.Table(),
  pub sightings: BranchTable<Sighting> = store.Table(),
  // By branch id. A branch that has never had a range of its own has no row.
  pub own_ranges: store.Table<Text, Private<OwnRanges>> = store.Table(),
  pub range_log: store.Table<Int, LoggedChange> = store.Table(),  // numbered from 1
}

pub State is store.Tables

pub const database = saved_state.Database<State>.new()

// Users sign in with an email address that they've shown is theirs. Their session is in a cookie.
pub const store_options: saved_state.Options = saved_state.Options {
  members: members.Options {
    token_transport: :cookie,
    names: :confirmed_emails,
    // This lets someone at head office disable a colleague there who has left.
    top_role: Role.head_office.rank(),
  },
}

pub State is saved_state.Stored {
  keeps_members = true
  keeps_jobs = true
  staff_role = Role.head_office.rank()  // The lowest rank for an export that takes `Staff`.

  // This runs after every change, and nothing is saved if a rule is broken. Each `proved require`
  // also has `stet prove` show that no mutation ever breaks that rule.
  fn rules(before: State, after: State, edit tx: saved_state.Tx) {
    State {
      names,
      branches,
      postings,
      inviters,
      lines,
      filings,
      explanations,
      sightings,
      own_ranges,
      range_log,
    } = after

    // The set-up. A new account saves its own name.
    is_set_up_unchanged = names.all_changes(before.names, (id, _, _) => id == tx.user_id)
      and branches.all_changes(before.branches, (_, _, _) => false)
      and postings.all_changes(before.postings, (_, _, _) => false)
      and inviters.all_changes(before.inviters, (_, _, _) => false)
      and lines.all_changes(before.lines, (_, _, _) => false)
      and own_ranges.all_changes(before.own_ranges, (_, _, _) => false)
    kept_set_up = tx.keeps_rule(
      "only head office changes the set-up",
      is_set_up_unchanged or tx.role >= Role.head_office.rank(),
    )
    proved require kept_set_up

    // Returns and explanations refer to these by id, and a figure is saved without its unit.
    kept_branches = tx.keeps_rule(
      "a branch is never deleted",
      branches.all_changes(before.branches, (_, _, branch) => branch is not none),
    )
    proved require kept_branches

    lines_last = lines.all_changes(before.lines, (_, old_line, new_line) => {
      old_line is none or new_line?.unit == old_line?.unit
    })

    kept_lines = tx.keeps_rule("a line is never deleted, and keeps its unit", lines_last)
    proved require kept_lines

    kept_postings = tx.keeps_rule(
      "a manager is posted to a real branch",
      postings.all_new_values(before.postings, id => id, id => branches.has(id)),
    )
    proved require kept_postings

    // Ranges.
    are_own_ranges_real = own_ranges.all_changes(before.own_ranges, (id, _, row) => {
      before.branches.has(id) and row?.owner == id
    })

    kept_owners = tx.keeps_rule("own ranges are saved as a real branch's", are_own_ranges_real)
    proved require kept_owners

    has_same_firms_ranges = lines.all_changes(before.lines, (_, old_line, new_line) => {
      old_line is none or new_line is none or new_line?.normal == old_line?.normal
    })

    clears_independently = if has_same_firms_ranges {
      own_ranges.all_changes(before.own_ranges, (id, _, _) => {
        not clears_own_flag(before, after, read_as(id), tx.user_id)
      })
    } else {
      before.branches.all()
        .keys()
        .all(id => { not clears_own_flag(before, after, read_as(id), tx.user_id) })
    }

    kept_own_flags = tx.keeps_rule(
      "nobody clears a flag by changing a range, where they've filed or explained anything",
      clears_independently,
    )
    proved require kept_own_flags

    has_same_ranges =
      has_same_firms_ranges and own_ranges.all_changes(before.own_ranges, (_, _, _) => false)
    next_entry = before.range_log.size() + 1
    kept_recorded = tx.keeps_rule(
      "every change of range is recorded",
      has_same_ranges or range_log.has(next_entry),
    )
    proved require kept_recorded

    is_logged_properly = range_log.all_changes(before.range_log, (number, old_row, new_row) => {
      (none, some(logged)) = (old_row, new_row) else return false
      tx.role >= Role.head_office.rank()
        and number == next_entry
        and (logged.changer_id, logged.changed_at) == (tx.user_id, tx.now)
    })

    kept_log = tx.keeps_rule(
      "a change of range is recorded for good, in order and in its maker's name",
      is_logged_properly,
    )
    proved require kept_log

    // Invitations.
    kept_inviters = tx.keeps_rule(
      "an invitation is saved in its sender's name",
      inviters.all_new_values(before.inviters, id => id, id => id == tx.user_id),
    )
    proved require kept_inviters

    // Only head office changes an account's standing, so nobody else's change has to read these.
    tx.guard_rule(
      "no unused invitation outlasts its sender's time at head office",
      tx.role < Role.head_office.rank() or has_no_lapsed_invitation(after, tx.members),
    )

    // Returns.
    kept_history = tx.keeps_rule(
      "a correction never erases what was filed before",
      filings.all_old_rows(before.filings, _ => false),
    )
    proved require kept_history

    // The filing with the highest number is the one that counts.
    comes_last = filings.all_changes(before.filings, (key, _, _) => {
      key.1 == before.filings.count_under(key.0) + 1
    })

    kept_order = tx.keeps_rule("a branch's filings are numbered as they're filed", comes_last)
    proved require kept_order

    own_branch = before.postings.get(tx.user_id)
    files_for_own_branch = filings.all_changes(before.filings, (key, _, filing) => {
      stored = filing else return false
      filed = open(stored, read_as(stored.owner))
      own_branch == key.0
        and stored.owner == key.0
        and filed.branch_id == key.0
        and filed.filer_id == tx.user_id
        and filed.filed_at == tx.now
    })

    kept_filers = tx.keeps_rule(
      "only a branch's manager files its returns, and in their own name",
      files_for_own_branch,
    )
    proved require kept_filers

    has_same_lines = filings.all_changes(before.filings, (_, _, filing) => {
      stored = filing else return true
      reader = read_as(stored.owner)
      keeps_its_lines(before, open(stored, reader), reader)
    })

    kept_same_lines = tx.keeps_rule("a correction keeps its return's lines", has_same_lines)
    proved require kept_same_lines

    has_reasons = filings.all_changes(before.filings, (_, _, filing) => {
      stored = filing else return true
      reader = read_as(stored.owner)
      gives_every_reason(after, open(stored, reader), reader)
    })

    kept_explained = tx.keeps_rule("nobody files a flagged figure without a reason", has_reasons)
    proved require kept_explained

    records_flags = filings.all_changes(before.filings, (_, _, filing) => {
      stored = filing else return true
      reader = read_as(stored.owner)
      records_its_flags(before, open(stored, reader), reader)
    })

    kept_flags =
      tx.keeps_rule("a correction records just the flagged figures that it changes", records_flags)
    proved require kept_flags

    // Explanations.
    is_sent_properly = explanations.all_changes(before.explanations, (key, old_row, new_row) => {
      (none, some(stored)) = (old_row, new_row) else return true
      sent = open(stored, read_as(stored.owner))
      own_branch == key.0
        and stored.owner == key.0
        and (sent.branch_id, sent.number) == key
        and lines.has(sent.line_id)
        and sent.author_id == tx.user_id
        and sent.status == :waiting
        and sent.decision is none
    })

    kept_sending = tx.keeps_rule(
      "an explanation comes from the branch's manager, and waits for review",
      is_sent_properly,
    )
    proved require kept_sending

    is_only_decided = explanations.all_changes(before.explanations, (key, old_row, new_row) => {
      old_stored = old_row else return true
      new_stored = new_row else return false
      was = open(old_stored, read_as(old_stored.owner))
      now = open(new_stored, read_as(new_stored.owner))
      may_decide = if now.status == :withdrawn {
        own_branch == key.0
      } else {
        tx.role >= Role.reviewer.rank() and tx.user_id != was.author_id
      }

      may_decide
        and new_stored.owner == old_stored.owner
        and is_first_decision(was, now, tx.user_id)
    })

    kept_terms = tx.keeps_rule(
      "an explanation only changes once, when its branch withdraws it or someone else reviews it",
      is_only_decided,
    )
    proved require kept_terms

    // A revision withdraws the one that it replaces, so this covers that too.
    reasons_remain = explanations.all_changes(before.explanations, (_, _, new_row) => {
      stored = new_row else return true
      reader = read_as(stored.owner)
      open(stored, reader).status != :withdrawn or loses_no_reason(before, after, reader)
    })

    kept_reasons = tx.keeps_rule("a withdrawal never takes a figure's reason away", reasons_remain)
    proved require kept_reasons

    closes_none = explanations.all_changes(before.explanations, (_, _, new_row) => {
      stored = new_row else return true
      open(stored, read_as(stored.owner)).status != :no_longer_needed
    })

    kept_closing = tx.keeps_rule(
      "only a change of range closes an explanation as no longer needed",
      closes_none or not has_same_ranges,
    )
    proved require kept_closing

    // Corrections that have been seen.
    kept_sightings = tx.keeps_rule(
      "marking a correction as seen is final",
      sightings.all_old_rows(before.sightings, _ => false),
    )
    proved require kept_sightings

    is_seen_properly = sightings.all_changes(before.sightings, (key, _, new_row) => {
      stored = new_row else return false
      reader = read_as(stored.owner)
      sighting = open(stored, reader)
      tx.role >= Role.reviewer.rank()
        and stored.owner == key.0
        and (sighting.reviewer_id, sighting.seen_at) == (tx.user_id, tx.now)
        and awaits_sighting(before, sighting, reader)
    })

    kept_marking = tx.keeps_rule(
      "only a reviewer marks a correction as seen, in their own name, and only one that's listed",
      is_seen_properly,
    )
    proved require kept_marking

    // Reviews of either kind.
    decides_independently = explanations.all_changes(before.explanations, (_, _, new_row) => {
      stored = new_row else return true
      reader = read_as(stored.owner)
      open(stored, reader).status is :waiting | :withdrawn | :no_longer_needed
        or not has_contributed(before, reader, tx.user_id)
    })

    marks_independently = sightings.all_changes(before.sightings, (_, _, new_row) => {
      stored = new_row else return true
      not has_contributed(before, read_as(stored.owner), tx.user_id)
    })

    kept_independence = tx.keeps_rule(
      "nobody reviews for a branch where they've filed or explained anything",
      decides_independently and marks_independently,
    )
    proved require kept_independence

    // Quotas. No mutation tests these, so a manager who reaches one is shown its message.
    tx.guard_rule(
      "a branch can't pile up filings",
      filings.all_new_values(
        before.filings,
        it => it.owner,
        id => quotas.filings_fit(filings, read_as(id), tx.now),
      ),
      message: "A branch can file and correct its returns up to 500 times in 30 days.",
    )

    tx.guard_rule(
      "a branch can't pile up explanations",
      explanations.all_new_values(
        before.explanations,
        it => it.owner,
        id => quotas.explanations_fit(explanations, read_as(id), tx.now),
      ),
      message: "A branch can have up to 500 explanations that are waiting or were lately withdrawn.",
    )
  }
}

fn has_no_lapsed_invitation(db: State, accounts: members.Members) -> Bool {
  db.inviters.all().to_map().all((id, sender_id) => {
    if accounts.get(id)?.invited != true { return true }
    accounts.get(sender_id) is some(sender)
      and not sender.disabled
      and sender.role >= Role.head_office.rank()
  })
}

fn clears_own_flag(before: State, after: State, reader: Reader, user_id: Str) -> Bool {
  claim result
    == (before.branches.row(reader.owner) is not none
      and after.branches.row(reader.owner) is not none
      and facts.clears_own_flag(before, after, reader.owner, user_id))

  if not (before.branches.has(reader.owner) and after.branches.has(reader.owner)) { return false }
  was = Book.load(before, reader)
  was.contributors.has(user_id) and not was.flags_cleared_in(Book.load(after, reader)).is_empty()
}

fn keeps_its_lines(before: State, filing: Filing, reader: Reader) -> Bool {
  claim result == facts.keeps_lines(before, reader.owner, filing)

  latest = records.latest_filings(before.filings, reader)
  corrected = latest.get(filing.month) else return true
  filing.entries.map(it => it.line_id) == corrected.entries.map(it => it.line_id)
}

fn gives_every_reason(db: State, filing: Filing, reader: Reader) -> Bool {
  claim result == facts.has_reasons(db, reader.owner, filing)

  covers = records.all_of(db.explanations, reader).map(explanation => explanation.cover())
  own = records.own_ranges_of(db.own_ranges, reader)
  filing.figures().all(figure => {
    line = db.lines.get(figure.line_id) else return false
    normal = own.in_month(figure.line_id, figure.month) else line.normal.in_month(figure.month)
    flags.judge(figure, normal, covers) != :needs_reason
  })
}

fn records_its_flags(before: State, filing: Filing, reader: Reader) -> Bool {
  claim result == facts.records_its_flags(before, reader.owner, filing)

  recorded = filing.corrected_flags else return false
  changed = corrections.flags_corrected_by(Book.load(before, reader), filing)
  recorded.all(it => changed.has(it)) and changed.all(it => recorded.has(it))
}

fn loses_no_reason(before: State, after: State, reader: Reader) -> Bool {
  claim result == facts.keeps_reasons(before, after, reader.owner)

  (was, now) = (Book.load(before, reader), Book.load(after, reader))
  now.unexplained().all(figure => was.standing(figure) is :needs_reason)
}

fn awaits_sighting(db: State, sighting: Sighting, reader: Reader) -> Bool {
  claim result == facts.awaits_sighting(db, reader.owner, sighting.filing_number, sighting.line_id)

  Book.load(db, reader).awaits_sighting(sighting.filing_number, sighting.line_id)
}

fn has_contributed(db: State, reader: Reader, user_id: Str) -> Bool {
  claim result == facts.has_contributed(db, reader.owner, user_id)

  Book.load(db, reader).contributors.has(user_id)
}

// Whether all that has changed is that this user has decided on an explanation that was waiting.
fn is_first_decision(was: Explanation, now: Explanation, user_id: Str) -> Bool {
  was.status == :waiting
    and now.status != :waiting
    and now.decision?.decider_id == user_id
    and now == Explanation { ..was, status: now.status, decision: now.decision }
}
