// Who may see and do what. Queries and mutations get their rows from these functions, and don't
// test the user themselves. Head office's own exports take `Staff` instead.
import calls
import unicode
import server/backend { Staff, Tx, User }
import server/private_rows { Reader }
import ./book { Book }
import ./facts
import ./records { Explanation, Filing }
import ./roles { Role }
import ./state { State }

pub fn may_review(user: User) -> Bool { user.role >= Role.reviewer.rank() }
pub fn may_set_up(user: User) -> Bool { user.role >= Role.head_office.rank() }
pub fn own_branch(db: State, user: User) -> Text? { db.postings.get(user.id) }
pub fn manages(db: State, user: User, branch_id: Str) -> Bool { own_branch(db, user) == branch_id }

// ## Seeing

pub spec fn may_see(db: State, user: User, branch_id: Text) -> Bool {
  db.branches.row(branch_id) is not none
    and (user.role >= Role.reviewer.rank() or db.postings.row(user.id) == branch_id)
}

// This is the only way into a branch's returns, explanations and own ranges, as main.stet claims. A
// manager gets the same answer for another's branch as for one that doesn't exist.
pub fn reader(db: State, user: User, branch_id: Str) -> Reader {
  claim succeeds == may_see(db, user, branch_id)
  claim if succeeds { result.owner == branch_id }

  if not (db.branches.has(branch_id) and (may_review(user) or manages(db, user, branch_id))) {
    fail calls.not_found("That branch isn't one that you can see.")
  }

  private_rows.read_as(branch_id)
}

pub fn book(db: State, user: User, branch_id: Str) -> Book {
  claim succeeds == may_see(db, user, branch_id)
  claim if succeeds { result.branch_id == branch_id and result.matches(db) }

  Book.load(db, reader(db, user, branch_id))
}

// Gives the books that the user may see, in order of name.
pub fn visible_books(db: State, user: User) -> List<Book> {
  claim succeeds and every it in result { it.matches(db) and may_see(db, user, it.branch_id) }
  claim every id: Text {
    if succeeds and may_see(db, user, id) {
      any it in result { it.branch_id == id }
    }
  }

  claim if succeeds and user.role >= Role.reviewer.rank() {
    is_permutation(result.map(it => it.branch_id), facts.branch_ids(db))
  }

  claim if succeeds and user.role < Role.reviewer.rank() {
    result.size <= 1 and every it in result { identical(it, book(db, user, it.branch_id)) }
  }

  ids = db.branches.all().keys().filter(id => may_review(user) or manages(db, user, id))
  prove if ids.size > 1 { ids[0] != ids[1] }
  var books = ids.map(id => book(db, user, id))
  spec unsorted = books
  prove identical(unsorted.map(it => it.branch_id), ids)
  prove if may_review(user) { identical(ids, facts.branch_ids(db)) }
  books.sort_by(it => unicode.name_key(it.branch.name))
  books
}

// Gives every version of every return with its number, oldest first.
pub fn filings(db: State, user: User, branch_id: Str) -> List<(Int, Filing)> {
  records.numbered(db.filings, reader(db, user, branch_id))
}

pub fn explanation(db: State, user: User, branch_id: Str, number: Int) -> Explanation {
  branch_reader = reader(db, user, branch_id)
  stored = db.explanations.get((branch_id, number))
    else fail calls.not_found("There's no such explanation.")
  records.open(stored, branch_reader)
}

// ## Changing

// Gives the book to someone who is about to file a return, or to send or withdraw an explanation.
pub fn own_book(db: State, user: User, branch_id: Str) -> Book {
  found = book(db, user, branch_id)
  if not manages(db, user, branch_id) {
    fail calls.forbidden(
      "Only a branch's own manager can file its returns and explain its figures."
    )
  }

  found
}

pub fn check_may_review(user: User) {
  if not may_review(user) {
    fail calls.forbidden("That's for reviewers and head office.")
  }
}

// Gives head office's caller as a user. A proof can't tell by itself that the change is theirs.
pub fn author(staff: Staff, tx: Tx) -> User {
  user = User.of_staff(staff)
  if user.id != tx.user_id { panic("a change is made for its caller") }
  user
}

// Gives the book to someone who is about to decide an explanation, or mark a correction as seen.
pub fn book_to_review(db: State, user: User, branch_id: Str) -> Book {
  claim succeeds
    == (user.role >= Role.reviewer.rank()
      and db.branches.row(branch_id) is not none
      and not facts.has_contributed(db, branch_id, user.id))
  claim if succeeds { result.branch_id == branch_id and result.matches(db) }

  check_may_review(user)
  found = book(db, user, branch_id)
  if not may_decide(user, found) {
    fail calls.forbidden(
      "You've filed or explained figures for this branch, so a colleague has to review it."
    )
  }

  found
}

// A reviewer may have been one of the branch's managers.
pub fn may_decide(user: User, reviewed: Book) -> Bool {
  may_review(user) and not reviewed.contributors.has(user.id)
}

// This is for someone whose change of range would clear a flag in the book.
pub fn check_may_clear_flags(user: User, changed: Book) {
  if not may_decide(user, changed) {
    fail calls.forbidden(
      "That would clear a flag at {changed.branch.name}, where you've filed or explained figures, so a colleague has to do it."
    )
  }
}
