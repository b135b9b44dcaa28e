// Whether an odd figure was odd at other branches too. This reads their returns and their own
// ranges, so it's never for a manager.
import ../share/amounts { Amount, Range }
import ../share/flags { Figure }
import ../share/months { Month }
import ./book { Book }
import ./records { Explanation }

// How many other branches have a figure on the same line and month, and how many of those are
// outside their normal range on the same side.
pub data Comparison { filed: Int, same_side: Int }

type Side = below | inside | above

// How many branches have a figure on one line in one month, and how many are on each side.
data Spread { filed: Int, below: Int, above: Int }

// Many explanations are about the same line and month, so each of those is counted just once.
pub type Survey { spreads: Map<(Text, Month), Spread> }

// A line's id and a month.
pub type Topic = (Text, Month)

// Gives those in which an explanation may have a figure to list.
pub fn topics_of(book: Book, saved: Explanation) -> List<Topic> {
  filed = book.returns.keys().filter(month => saved.terms.include_month(month))
  filed.map(month => (copy saved.line_id, month))
}

// `books` has every branch's.
pub fn Survey.of(books: [Book], topics: [Topic]) -> Survey {
  distinct = Set.of(topics).keys()
  Survey { spreads: Map.of(distinct, topic => (topic, spread_of(books, topic.0, topic.1))) }
}

// The figure is one of the book's odd ones. It was counted with the rest, so it's taken off.
pub fn Survey.compare(self, book: Book, figure: Figure) -> Comparison {
  spread = @spreads.get((figure.line_id, figure.month)) else panic("a listed figure is surveyed")
  is_above = side_of(figure.amount, book.normal(figure.line_id, figure.month)) is :above
  Comparison {
    filed: spread.filed - 1,
    same_side: (if is_above { spread.above } else { spread.below }) - 1,
  }
}

fn spread_of(books: [Book], line_id: Str, month: Month) -> Spread {
  sides = books.map(book => side_at(book, line_id, month))
  Spread {
    filed: sides.count(side => side is not none),
    below: sides.count(side => side == :below),
    above: sides.count(side => side == :above),
  }
}

fn side_at(book: Book, line_id: Str, month: Month) -> Side? {
  figure = try book.returns.get(month)?.figure_on(line_id)
  side_of(figure.amount, book.normal(line_id, month))
}

fn side_of(amount: Amount, normal: Range) -> Side {
  if amount < normal.low { :below } else if amount > normal.high { :above } else { :inside }
}
