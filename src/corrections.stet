// Corrections of flagged figures, which a reviewer has to see.
import server/backend { User }
import ../share/amounts { Unit }
import ../share/flags { Figure }
import ../share/months { Month }
import ./access
import ./account { name_of }
import ./book { Book }
import ./facts
import ./records { CorrectedFlag, Explanation, Filing }
import ./state { State }

// One flag that a correction cleared, as the page is told of it.
pub data Correction {
  branch_id: Text,
  branch_name: Text,
  filing_number: Int,
  month: Month,
  flag: CorrectedFlag,
  line_name: Text,
  unit: Unit,
  corrector: Text,
  corrected_at: Moment,
  may_mark: Bool,
}

// Gives those that nobody has marked as seen, oldest first.
pub fn unseen(db: State, user: User, book: Book) -> List<Correction> {
  claim if book.matches(db) { have_all_unseen(result, db, book.branch_id) }
  claim if book.matches(db) {
    every it in result { it.branch_id == book.branch_id and it.is_unseen(db) }
  }

  book.clearing.flat_map(((number, filing)) => unseen_on(db, user, book, number, filing))
}

fn unseen_on(db: State, user: User, book: Book, number: Int, filing: Filing) -> List<Correction> {
  spec is_saved =
    book.matches(db) and identical(records.saved(db.filings, book.branch_id, number), some(filing))
  claim if is_saved {
    every it in result { it.branch_id == book.branch_id and it.is_unseen(db) }
  }

  claim every flag: CorrectedFlag {
    if is_saved and facts.is_unseen(db, book.branch_id, number, flag) {
      any it in result {
        (it.branch_id, it.filing_number, it.flag) == (book.branch_id, number, flag)
      }
    }
  }

  unmarked = filing.cleared_flags().filter(it => not book.sightings.has((number, it.line_id)))
  unmarked.map(flag => Correction {
    branch_id: book.branch_id,
    branch_name: book.branch.name,
    filing_number: number,
    month: filing.month,
    line_name: book.line(flag.line_id).name,
    unit: book.line(flag.line_id).unit,
    flag,
    corrector: name_of(db, filing.filer_id),
    corrected_at: filing.filed_at,
    may_mark: access.may_decide(user, book),
  })
}

// Judges a filing that's about to be saved. The answer is saved with it, so that nothing that
// happens later can change it.
pub fn flags_corrected_by(book: Book, filing: Filing) -> List<CorrectedFlag> {
  claim every db: State {
    if book.matches(db) {
      every flag: CorrectedFlag {
        result.has(flag) == facts.corrects_flag(db, book.branch_id, filing, flag)
      }
    }
  }

  earlier = book.returns.get(filing.month) else return []
  flags_changed(book, earlier, filing)
}

fn flags_changed(book: Book, earlier: Filing, later: Filing) -> List<CorrectedFlag> {
  claim every db: State {
    if book.matches(db) {
      every flag: CorrectedFlag {
        result.has(flag) == any was: Figure {
          facts.is_on(earlier, was)
            and facts.is_flagged(db, book.branch_id, was)
            and facts.is_change_to(db, book.branch_id, was, later, flag)
        }
      }
    }
  }

  var found = List<CorrectedFlag>()
  figures = earlier.figures()
  for done, was in figures {
    invariant every db: State {
      if book.matches(db) {
        every flag: CorrectedFlag {
          found.has(flag) == any i in 0..done {
            facts.is_flagged(db, book.branch_id, figures[i])
              and facts.is_change_to(db, book.branch_id, figures[i], later, flag)
          }
        }
      }
    }

    if book.standing(was).is_flagged() { found.append(changes_to(book, was, later)) }
  }

  found
}

fn changes_to(book: Book, was: Figure, later: Filing) -> List<CorrectedFlag> {
  claim every db: State {
    if book.matches(db) {
      every flag: CorrectedFlag {
        result.has(flag) == facts.is_change_to(db, book.branch_id, was, later, flag)
      }
    }
  }

  changed = later.figures_on(was.line_id).filter(now => now.amount != was.amount)
  changed.map(now => CorrectedFlag {
    line_id: was.line_id,
    was: was.amount,
    now: now.amount,
    is_cleared: not book.standing(now).is_flagged(),
  })
}

// ## Explanations that a correction has left behind

// Gives the numbers of the waiting explanations whose flagged figures have been corrected away.
pub fn corrected_away(db: State, user: User, book: Book) -> Set<Int> {
  claim if access.may_see(db, user, book.branch_id) { succeeds }

  // Few branches have any of these, so the queue seldom has to read their filings a second time.
  flagless = book.explanations.filter(it => it.status is :waiting and not has_flag(book, it))
  if flagless.is_empty() { return Set() }

  (past, asked_at) = (past_flags(book, access.filings(db, user, book.branch_id)), first_asked(book))
  left_behind = flagless.filter(saved => {
    // One that was sent with a correction has that one's time, and lost nothing to it.
    since = asked_at[saved.number]
    past.any(it => it.corrected_at > since and it.has_left(saved))
  })

  Set.of(left_behind.map(saved => saved.number))
}

fn has_flag(book: Book, saved: Explanation) -> Bool {
  book.odd_figures_in(saved).any(figure => book.standing(figure).is_flagged())
}

data PastFlag { flag: CorrectedFlag, month: Month, corrected_at: Moment }

// Whether the explanation included the flagged figure, and doesn't have the new one to explain.
fn PastFlag.has_left(self, saved: Explanation) -> Bool {
  saved.terms.include(@month, @flag.was)
    and saved.line_id == @flag.line_id
    and (@flag.is_cleared or not saved.terms.include(@month, @flag.now))
}

// A correction from before these were recorded can only be judged by how things stand today.
fn past_flags(book: Book, filings: [(Int, Filing)]) -> List<PastFlag> {
  var found = List<PastFlag>(), latest = Map<Month, Size>()
  for at, (_, filing) in filings {
    if latest.get(filing.month) is some(earlier) {
      flags = filing.corrected_flags else flags_changed(book, filings[earlier].1, filing)
      for flag in flags {
        found.push(PastFlag { flag, month: filing.month, corrected_at: filing.filed_at })
      }
    }

    latest[filing.month] = at
  }

  found
}

// Gives when each explanation was sent, by its number. A revision counts from the one that it
// revises.
fn first_asked(book: Book) -> Map<Int, Moment> {
  var times = Map<Int, Moment>(), revisable = Set<Int>()
  for saved in book.explanations {
    times[saved.number] = if saved.follows is some(earlier) and revisable.has(earlier) {
      times[earlier]
    } else {
      saved.sent_at
    }

    if saved.status is :returned | :withdrawn { revisable.add(saved.number) }
  }

  times
}

// ## What's proved

pub spec fn have_all_unseen(listed: [Correction], db: State, branch_id: Text) -> Bool {
  every number: Int {
    every flag: CorrectedFlag {
      if facts.is_unseen(db, branch_id, number, flag) {
        any it in listed {
          (it.branch_id, it.filing_number, it.flag) == (branch_id, number, flag)
        }
      }
    }
  }
}

// Whether this is waiting to be seen, and has its filing's month and time.
pub spec fn Correction.is_unseen(self, db: State) -> Bool {
  facts.is_unseen(db, @branch_id, @filing_number, @flag)
    and records.saved(db.filings, @branch_id, @filing_number) is some(filing)
    and (filing.month, filing.filed_at) == (@month, @corrected_at)
}
