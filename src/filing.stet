// Filing a month's return, or correcting it.
import calls { Edit }
import json { Json }
import server/backend { Tx, User }
import server/private_rows { Private }
import ../share/amounts { Amount }
import ../share/flags { Figure }
import ../share/months { Month, month_of }
import ./access
import ./book { Book }
import ./corrected_flags { flags_corrected_by }
import ./explanations { Proposal, Request }
import ./facts
import ./records { Entry, Filing }
import ./state { State }

// What a manager fills in. The amounts are blank until the return has been filed.
pub data Sheet { rows: List<SheetRow> }
pub data SheetRow { key line_id: Text, amount: Amount?, unsent: UnsentReason = UnsentReason {} }

// What has been typed about a figure, however unfinished. It's on the sheet so that the page keeps
// it and discards it with the figures. The server never gets it, since a reason comes as a
// Proposal. A term is none until it's typed in, and the form suggests one meanwhile.
pub data UnsentReason {
  reason: Text = "",
  low: Text? = none,
  high: Text? = none,
  last_month: Month? = none,
}

pub SheetRow is Json { skip unsent }

// A return keeps the lines that it was first filed with.
pub fn sheet_for(book: Book, month: Month) -> Sheet {
  claim if book.returns.get(month) is some(filed) {
    result.rows.map(it => it.line_id) == filed.entries.map(it => it.line_id)
  }

  if book.returns.get(month) is some(filed) {
    return Sheet {
      rows: filed.entries.map(it => SheetRow { line_id: it.line_id, amount: it.amount }),
    }
  }

  in_use = book.lines.values().filter(line => not line.is_retired)
  Sheet { rows: in_use.map(line => SheetRow { line_id: line.id, amount: none }) }
}

// Returns why a month's return can't be filed, or none if it can.
pub fn obstacle(book: Book, month: Month, this_month: Month) -> Text? {
  if book.returns.has(month) { return none }
  if month > this_month { return "{months.long(month)} hasn't begun yet." }
  if not book.is_open_in(month) {
    return "{book.branch.name} has no return to file for {months.long(month)}."
  }

  if sheet_for(book, month).rows.is_empty() {
    return "Head office hasn't set up the return's lines yet."
  }

  none
}

// The figures and their explanations are saved together, or not at all.
export mutation file(
  user: User,
  edit db: State,
  edit tx: Tx,
  branch_id: Text,
  month: Month,
  change: Edit<Sheet>,
  proposals: List<Proposal>,
) -> Sheet {
  // Any filing that this saves has that month, the result's figures and their reasons, and records
  // the flagged figures that it changes.
  claim every number: Int {
    if succeeds
        and records.saved((old db).filings, branch_id, number) is none
        and records.saved(db.filings, branch_id, number) is some(filed) {
      filed.month == month
        and are_typed(filed.entries, result)
        and facts.has_reasons(db, branch_id, filed)
        and facts.records_its_flags(old db, branch_id, filed)
    }
  }

  book = access.own_book(db, user, branch_id)
  if obstacle(book, month, month_of(tx.now)) is some(why) { fail calls.invalid(why) }

  saved = sheet_for(book, month)
  sheet = change.over(saved)
  var filing = Filing {
    branch_id,
    month,
    entries: entries_of(sheet, saved),
    filer_id: user.id,
    filed_at: tx.now,
  }

  filing.corrected_flags = flags_corrected_by(book, filing)
  prove facts.keeps_lines(db, branch_id, filing)
  prove facts.records_its_flags(db, branch_id, filing)
  if sheet != saved {
    db.filings.insert(
      (branch_id, db.filings.count_under(branch_id) + 1),
      Private(branch_id, filing),
    )
  }

  requests = reasons_for(book, filing, proposals)
  explanations.add_all(user, edit db, tx.now, branch_id, requests)
  proof sending_gives_reasons(old db, db, user.id, filing, requests)
  sheet
}

fn entries_of(sheet: Sheet, expected: Sheet) -> List<Entry> {
  claim if succeeds { are_typed(result, sheet) }
  claim if succeeds {
    result.map(it => it.line_id) == expected.rows.map(it => it.line_id)
  }

  if sheet.rows.map(row => row.line_id) != expected.rows.map(row => row.line_id) {
    fail calls.invalid("Those aren't the lines of this return.")
  }

  sheet.rows.map(row => Entry {
    line_id: row.line_id,
    amount: row.amount else fail calls.invalid("Enter a figure on every line."),
  })
}

// Picks out a proposal for each figure that needs one. Any other is left out, since its figure must
// have been explained while the form was open.
fn reasons_for(book: Book, filing: Filing, proposals: [Proposal]) -> List<Request> {
  claim every db: State {
    if succeeds and book.matches(db) {
      explain(result, db, book.branch_id, filing)
        and every it in result { db.lines.row(it.proposal.line_id) is not none }
    }
  }

  flagged = filing.figures().filter(figure => book.standing(figure) is :needs_reason)
  requests = flagged.map(figure => Request {
    proposal: proposal_for(book, figure, proposals),
    follows: figure.surprise(book.covers).agreed()?.number,
  })

  prove every i, figure in flagged { asks_for(requests[i].proposal, figure) }
  requests
}

fn proposal_for(book: Book, figure: Figure, proposals: [Proposal]) -> Proposal {
  claim if succeeds { asks_for(result, figure) }

  named = book.describe(figure)
  proposal = proposals.first_where(it => it.line_id == figure.line_id)
    else fail calls.invalid("Give a reason for {named}, which is outside the normal range.")

  if not proposal.terms.include(figure.month, figure.amount) {
    fail calls.invalid("The range and months to expect have to include {named}.")
  }

  copy proposal
}

// ## For the proofs

pub spec fn are_typed(entries: [Entry], sheet: Sheet) -> Bool {
  entries.size == sheet.rows.size and every i, row in sheet.rows {
    row.line_id == entries[i].line_id and row.amount == entries[i].amount
  }
}

spec fn asks_for(proposal: Proposal, figure: Figure) -> Bool {
  proposal.line_id == figure.line_id and proposal.terms.include(figure.month, figure.amount)
}

// Whether the requests have a reason for each of the filing's figures that needs one.
spec fn explain(requests: [Request], db: State, branch_id: Text, filing: Filing) -> Bool {
  opaque

  every figure: Figure {
    if facts.is_on(filing, figure) {
      db.lines.row(figure.line_id) is not none
        and (facts.standing(db, branch_id, figure) != :needs_reason
          or any request in requests { asks_for(request.proposal, figure) })
    }
  }
}

proof fn sending_gives_reasons(
  before: State,
  after: State,
  author_id: Text,
  filing: Filing,
  requests: [Request],
) {
  require explain(requests, before, filing.branch_id, filing)
  require identical(after.lines, before.lines) and identical(after.own_ranges, before.own_ranges)
  require explanations.only_sends(before, after, filing.branch_id, author_id)
  require every it in requests {
    explanations.is_waiting(after, filing.branch_id, it.proposal)
  }

  claim facts.has_reasons(after, filing.branch_id, filing)
}
