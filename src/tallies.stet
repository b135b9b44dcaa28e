// Counts of how a month has gone, at one branch or across them all.
import ../share/months { Month }
import ./book { Book }

pub data Tally { month: Month, filed: Int, expected: Int, normal: Int, covered: Int, flagged: Int }

pub fn at_branch(book: Book, month: Month) -> Tally {
  figures = book.returns.get(month)?.figures() else []
  standings = figures.map(figure => book.standing(figure))
  Tally {
    month,
    filed: if book.returns.has(month) { 1 } else { 0 },
    expected: if book.returns.has(month) or book.is_open_in(month) { 1 } else { 0 },
    normal: standings.count(standing => standing is :normal),
    covered: standings.count(standing => standing is :covered),
    flagged: standings.count(standing => standing.is_flagged()),
  }
}

pub fn across(books: [Book], month: Month) -> Tally {
  tallies = books.map(book => at_branch(book, month))
  Tally {
    month,
    filed: tallies.sum(tally => tally.filed),
    expected: tallies.sum(tally => tally.expected),
    normal: tallies.sum(tally => tally.normal),
    covered: tallies.sum(tally => tally.covered),
    flagged: tallies.sum(tally => tally.flagged),
  }
}
