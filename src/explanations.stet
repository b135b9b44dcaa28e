// A manager's explanations. There's no way to edit one: other terms make a new explanation, which
// waits for a review of its own.
import calls
import extra/data_table
import server/backend { Now, Tx, User }
import server/private_rows { Private }
import ../share/months { month_of }
import ../share/terms { Status, Terms }
import ./access
import ./account { name_of }
import ./book { Book }
import ./facts
import ./inputs
import ./listing { Listing }
import ./records { Decision, Explanation, Note, Reason }
import ./state { State }

pub data Proposal { line_id: Text, reason: Reason, terms: Terms }
pub data Request { proposal: Proposal, follows: Int? }

// Gives one page of those that the user may see, newest first unless another order is asked for.
export query list(user: User, db: State, now: Now, query: data_table.Query) -> Listing {
  claim if succeeds { result.page.rows.size <= data_table.max_server_page_size }

  books = access.visible_books(db, user)
  listing.of(db, books, query, month_of(now), shows_branches: access.may_review(user))
}

// Returns the new explanation's number. If it follows one that's still waiting, it takes that one's
// place. One that was accepted stays in force as it was agreed.
export mutation send(
  user: User,
  edit db: State,
  edit tx: Tx,
  branch_id: Text,
  follows: Int?,
  proposal: Proposal,
) -> Int {
  claim if succeeds {
    records.saved(db.explanations, branch_id, result) is some(sent)
      and (sent.line_id, sent.terms, sent.reason)
        == (proposal.line_id, proposal.terms, proposal.reason)
  }

  // The only one that this can change is the one that it follows, by withdrawing it.
  claim every key: (Text, Int) {
    if succeeds and (old db).explanations.row(key) is not none {
      identical(db.explanations.row(key), (old db).explanations.row(key))
        or (key.0 == branch_id
          and follows == key.1
          and is_just_decided(old db, db, key, :withdrawn, user.id))
    }
  }

  // Any that it adds is waiting.
  claim every key: (Text, Int) {
    if succeeds and (old db).explanations.row(key) is none {
      db.explanations.row(key) is none or is_just_sent(db, key, user.id)
    }
  }

  book = access.own_book(db, user, branch_id)
  book.check_has_line(proposal.line_id)

  // A return may come to need a reason, however old it is.
  first_month = proposal.terms.first_month
  if not book.returns.has(first_month) { inputs.check_is_near(first_month, tx.now) }
  check_is_new(book, proposal, follows)
  if follows is some(earlier_number) {
    earlier = access.explanation(db, user, branch_id, earlier_number)
    if earlier.line_id != proposal.line_id {
      fail calls.invalid("That explanation is about another line.")
    }

    // Closing one that's already withdrawn is refused, so two people can't both replace it.
    if earlier.status is :waiting | :withdrawn | :no_longer_needed {
      close(user, edit db, tx.now, branch_id, earlier_number, :withdrawn)
    }
  }

  number = add(user, edit db, tx.now, branch_id, follows, proposal)
  check_reasons_remain(book, access.book(db, user, branch_id))
  number
}

export mutation withdraw(user: User, edit db: State, edit tx: Tx, branch_id: Text, number: Int) {
  book = access.own_book(db, user, branch_id)
  close(user, edit db, tx.now, branch_id, number, :withdrawn)
  check_reasons_remain(book, access.book(db, user, branch_id))
}

pub fn add_all(user: User, edit db: State, now: Moment, branch_id: Str, requests: [Request]) {
  proved require every it in requests { db.lines.row(it.proposal.line_id) is not none }
  claim identical(db, State { ..old db, explanations: db.explanations })
  claim if succeeds { only_sends(old db, db, branch_id, user.id) }
  claim if succeeds {
    every request in requests { is_waiting(db, branch_id, request.proposal) }
  }

  for done, request in requests {
    invariant only_sends(old db, db, branch_id, user.id)
    invariant every sent in requests[..done] { is_waiting(db, branch_id, sent.proposal) }

    _ = add(user, edit db, now, branch_id, request.follows, request.proposal)
  }
}

// Whether the branch has an explanation that's waiting with the proposal's line and terms.
pub spec fn is_waiting(db: State, branch_id: Text, proposal: Proposal) -> Bool {
  any number: Int {
    records.saved(db.explanations, branch_id, number) is some(sent)
      and sent.status == :waiting
      and sent.branch_id == branch_id
      and sent.line_id == proposal.line_id
      and sent.terms == proposal.terms
  }
}

// Whether the only change to the explanations is that this author has sent some for this branch.
pub spec fn only_sends(before: State, after: State, branch_id: Text, author_id: Text) -> Bool {
  every key: (Text, Int) {
    identical(after.explanations.row(key), before.explanations.row(key))
      or (before.explanations.row(key) is none
        and key.0 == branch_id
        and is_just_sent(after, key, author_id))
  }
}

pub spec fn is_just_sent(db: State, key: (Text, Int), author_id: Str) -> Bool {
  db.explanations.row(key) is some(stored)
    and stored.owner == key.0
    and stored.read(private_rows.read_as(stored.owner)) is some(sent)
    and (sent.branch_id, sent.number) == key
    and db.lines.row(sent.line_id) is not none
    and sent.author_id == author_id
    and sent.status == :waiting
    and sent.decision is none
}

// Whether all that has changed in a waiting explanation is that this user has given it this status.
pub spec fn is_just_decided(
  before: State,
  after: State,
  key: (Text, Int),
  status: Status,
  user_id: Text,
) -> Bool {
  records.saved(before.explanations, key.0, key.1) is some(was)
    and records.saved(after.explanations, key.0, key.1) is some(now)
    and after.explanations.row(key)?.owner == before.explanations.row(key)?.owner
    and was.status == :waiting
    and now.decision?.decider_id == user_id
    and identical(now, Explanation { ..was, status, decision: now.decision })
}

fn add(
  user: User,
  edit db: State,
  now: Moment,
  branch_id: Str,
  follows: Int?,
  proposal: Proposal,
) -> Int {
  number = db.explanations.count_under(branch_id) + 1
  Proposal { line_id, reason, terms } = proposal
  explanation = Explanation {
    branch_id,
    number,
    line_id,
    terms,
    reason,
    author_id: user.id,
    sent_at: now,
    follows,
  }

  db.explanations.insert((branch_id, number), Private(branch_id, explanation))
  number
}

// Gives a waiting explanation its final status. Nothing else about one ever changes, so if it's
// still waiting, it's just as the user saw it.
pub fn close(
  user: User,
  edit db: State,
  now: Moment,
  branch_id: Str,
  number: Int,
  status: Status,
  note: Note = "",
) {
  claim if succeeds {
    is_just_decided(old db, db, (branch_id, number), status, user.id)
  }

  saved = access.explanation(db, user, branch_id, number)
  if saved.status is :no_longer_needed {
    fail calls.invalid("That explanation is no longer needed, since the normal range has changed.")
  }

  if saved.status is not :waiting {
    decider = name_of(db, saved.decision?.decider_id else "")
    fail calls.invalid("{decider} has already {saved.status.name} that explanation.")
  }

  decision = Decision { decider_id: user.id, decided_at: now, note }
  db.explanations.put((branch_id, number), Private(branch_id, Explanation {
    ..saved,
    status,
    decision,
  }))
}

// Saves a reviewer from being asked the same thing twice.
fn check_is_new(book: Book, proposal: Proposal, follows: Int?) {
  for cover in book.covers {
    if cover.line_id != proposal.line_id or not cover.terms.contain(proposal.terms) { continue }
    if cover.status is :accepted {
      fail calls.invalid("An accepted explanation already covers that range for those months.")
    }

    if cover.status is :waiting and cover.number != follows {
      fail calls.invalid(
        "An explanation for that range and those months is already waiting for review."
      )
    }
  }
}

// A manager can't give a reason in order to file a figure, and then take the reason away.
fn check_reasons_remain(before: Book, after: Book) {
  claim every was: State {
    every now: State {
      if before.matches(was) and after.matches(now) and before.branch_id == after.branch_id {
        succeeds == facts.keeps_reasons(was, now, after.branch_id)
      }
    }
  }

  figure =
    after.unexplained().first_where(it => before.standing(it) is not :needs_reason) else return
  fail calls.invalid("That would leave {after.describe(figure)} without a reason.")
}
