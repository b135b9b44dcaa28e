// Proves that what a manager is shown doesn't depend on what other branches have sent in, on
// their own ranges, or on the record of changes. Nothing calls this code.
import extra/data_table { Query }
import server/backend { Now, User }
import server/private_rows { Reader, read_as }
import ../share/months { Month }
import ./access
import ./cases
import ./explanations
import ./home
import ./overview
import ./records { BranchTable, numbered }
import ./returns
import ./roles { Role }
import ./state { State }
import ./trends

// Whether the user is a manager, and all that differs is other branches' rows and that record.
pub spec fn differ_elsewhere(one: State, other: State, user: User) -> Bool {
  user.role < Role.reviewer.rank()
    and identical(other, State {
      ..one,
      filings: other.filings,
      explanations: other.explanations,
      sightings: other.sightings,
      own_ranges: other.own_ranges,
      range_log: other.range_log,
    })
    and if one.postings.row(user.id) is some(own) {
      agree_on(one.filings, other.filings, own)
        and agree_on(one.explanations, other.explanations, own)
        and agree_on(one.sightings, other.sightings, own)
        and identical(one.own_ranges.row(own), other.own_ranges.row(own))
    }
}

pub spec fn agree_on<T: Copy + Owned>(
  one: BranchTable<T>,
  other: BranchTable<T>,
  branch_id: Text,
) -> Bool {
  every number: Int {
    identical(one.row((branch_id, number)), other.row((branch_id, number)))
  }
}

// ## The queries
// Add one here for each new query that shows a manager a branch.

pub fn first_screen(one: State, other: State, user: User, now: Now) -> ProofOnly<Bool>
    fails nothing {
  proved require differ_elsewhere(one, other, user)
  claim result

  proof same_book(one, other, user, one.postings.row(user.id) else "")
  seen = outcome(() => home.show(user, one, now))
  otherwise = outcome(() => home.show(user, other, now))
  proof_only(identical(seen, otherwise))
}

pub fn explanation_list(
  one: State,
  other: State,
  user: User,
  now: Now,
  query: Query,
) -> ProofOnly<Bool> fails nothing {
  proved require differ_elsewhere(one, other, user)
  claim result

  proof same_books(one, other, user)
  seen = outcome(() => explanations.list(user, one, now, query))
  otherwise = outcome(() => explanations.list(user, other, now, query))
  proof_only(identical(seen, otherwise))
}

pub fn branch_screen(
  one: State,
  other: State,
  user: User,
  now: Now,
  branch_id: Text,
) -> ProofOnly<Bool> fails nothing {
  proved require differ_elsewhere(one, other, user)
  claim result

  proof same_book(one, other, user, branch_id)
  seen = outcome(() => overview.show(user, one, now, branch_id))
  otherwise = outcome(() => overview.show(user, other, now, branch_id))
  proof_only(identical(seen, otherwise))
}

pub fn return_screen(
  one: State,
  other: State,
  user: User,
  now: Now,
  branch_id: Text,
  month: Month,
) -> ProofOnly<Bool> fails nothing {
  proved require differ_elsewhere(one, other, user)
  claim result

  proof same_book(one, other, user, branch_id)
  seen = outcome(() => returns.show(user, one, now, branch_id, month))
  otherwise = outcome(() => returns.show(user, other, now, branch_id, month))
  proof_only(identical(seen, otherwise))
}

pub fn return_form(
  one: State,
  other: State,
  user: User,
  now: Now,
  branch_id: Text,
  month: Month,
) -> ProofOnly<Bool> fails nothing {
  proved require differ_elsewhere(one, other, user)
  claim result

  proof same_book(one, other, user, branch_id)
  seen = outcome(() => returns.form_for(user, one, now, branch_id, month))
  otherwise = outcome(() => returns.form_for(user, other, now, branch_id, month))
  proof_only(identical(seen, otherwise))
}

pub fn explanation_screen(
  one: State,
  other: State,
  user: User,
  now: Now,
  branch_id: Text,
  number: Int,
) -> ProofOnly<Bool> fails nothing {
  proved require differ_elsewhere(one, other, user)
  claim result

  proof same_book(one, other, user, branch_id)
  seen = outcome(() => cases.show(user, one, now, branch_id, number))
  otherwise = outcome(() => cases.show(user, other, now, branch_id, number))
  proof_only(identical(seen, otherwise))
}

pub fn line_screen(
  one: State,
  other: State,
  user: User,
  now: Now,
  branch_id: Text,
  line_id: Text,
) -> ProofOnly<Bool> fails nothing {
  proved require differ_elsewhere(one, other, user)
  claim result

  proof same_book(one, other, user, branch_id)
  seen = outcome(() => trends.history(user, one, now, branch_id, line_id))
  otherwise = outcome(() => trends.history(user, other, now, branch_id, line_id))
  proof_only(identical(seen, otherwise))
}

// A refusal could give something away too, so it's compared like a reply.
type Outcome<T, E> = replied(T) | refused(E)

fn outcome<T, E>(ask: fn() -> T fails E) -> Outcome<T, E> {
  :replied(ask() catch refusal { return :refused(refusal) })
}

// ## Lemmas

proof fn same_books(one: State, other: State, user: User) {
  require differ_elsewhere(one, other, user)
  claim if access.visible_books(one, user) returns seen
      and access.visible_books(other, user) returns otherwise {
    identical(seen, otherwise)
  }

  same_book(one, other, user, one.postings.row(user.id) else "")
  if access.visible_books(one, user) returns seen
      and access.visible_books(other, user) returns otherwise {
    prove seen.size == otherwise.size
    prove if seen.size > 0 { identical(seen[0], otherwise[0]) }
  }
}

proof fn same_book(one: State, other: State, user: User, branch_id: Text) {
  require differ_elsewhere(one, other, user)
  claim if access.book(one, user, branch_id) returns seen
      and access.book(other, user, branch_id) returns otherwise {
    identical(seen, otherwise)
  }

  claim if access.filings(one, user, branch_id) returns seen
      and access.filings(other, user, branch_id) returns otherwise {
    identical(seen, otherwise)
  }

  if one.postings.row(user.id) == branch_id {
    same_rows(one.filings, other.filings, read_as(branch_id))
    same_rows(one.explanations, other.explanations, read_as(branch_id))
    same_rows(one.sightings, other.sightings, read_as(branch_id))
  }
}

proof fn same_rows<T: Copy + Owned>(one: BranchTable<T>, other: BranchTable<T>, reader: Reader) {
  require agree_on(one, other, reader.owner)
  claim if numbered(one, reader) returns these and numbered(other, reader) returns those {
    identical(these, those)
  }

  if numbered(one, reader) returns these and numbered(other, reader) returns those {
    same_members_sorted(these.map(it => it.0), those.map(it => it.0), (a, b) => a < b)
  }
}
