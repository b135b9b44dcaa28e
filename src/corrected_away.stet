// Finds the explanations that a correction has left with no flagged figure, which are labelled
// "Figure corrected".
import server/backend { User }
import ../share/months { Month }
import ./access
import ./book { Book }
import ./corrected_flags { flags_changed }
import ./records { CorrectedFlag, Explanation, Filing }
import ./state { State }

// Gives the numbers of the waiting explanations whose flagged figures have been corrected away.
pub fn numbers_in(db: State, user: User, book: Book) -> Set<Int> {
  claim if access.may_see(db, user, book.branch_id) { succeeds }

  // Few branches have any of these, so the queue seldom has to read their filings a second time.
  flagless = book.explanations.filter(it => it.status is :waiting and not has_flag(book, it))
  if flagless.is_empty() { return Set() }

  (past, asked_at) = (past_flags(book, access.filings(db, user, book.branch_id)), first_asked(book))
  left_behind = flagless.filter(saved => {
    // One that was sent with a correction has that one's time, and lost nothing to it.
    since = asked_at[saved.number]
    past.any(it => it.corrected_at > since and it.has_left(saved))
  })

  Set.of(left_behind.map(saved => saved.number))
}

fn has_flag(book: Book, saved: Explanation) -> Bool {
  book.odd_figures_in(saved).any(figure => book.standing(figure).is_flagged())
}

data PastFlag { flag: CorrectedFlag, month: Month, corrected_at: Moment }

// Whether the explanation included the flagged figure, and doesn't have the new one to explain.
fn PastFlag.has_left(self, saved: Explanation) -> Bool {
  saved.terms.include(@month, @flag.was)
    and saved.line_id == @flag.line_id
    and (@flag.is_cleared or not saved.terms.include(@month, @flag.now))
}

// A correction from before these were recorded can only be judged by how things stand today.
fn past_flags(book: Book, filings: [(Int, Filing)]) -> List<PastFlag> {
  var found = List<PastFlag>(), latest = Map<Month, Size>()
  for at, (_, filing) in filings {
    if latest.get(filing.month) is some(earlier) {
      flags = filing.corrected_flags else flags_changed(book, filings[earlier].1, filing)
      for flag in flags {
        found.push(PastFlag { flag, month: filing.month, corrected_at: filing.filed_at })
      }
    }

    latest[filing.month] = at
  }

  found
}

// Gives when each explanation was sent, by its number. A revision counts from the one that it
// revises.
fn first_asked(book: Book) -> Map<Int, Moment> {
  var times = Map<Int, Moment>(), revisable = Set<Int>()
  for saved in book.explanations {
    times[saved.number] = if saved.follows is some(earlier) and revisable.has(earlier) {
      times[earlier]
    } else {
      saved.sent_at
    }

    if saved.status is :returned | :withdrawn { revisable.add(saved.number) }
  }

  times
}
