// Whether an odd figure was odd at other branches too. This reads their returns and their own
// ranges, so it's never for a manager.
import server/backend { User }
import ../share/amounts { Amount, Range }
import ../share/flags { Figure }
import ../share/months { Month }
import ../share/own_ranges { OwnRanges }
import ./access
import ./book { Book }
import ./records { Explanation, Filing }
import ./state { State }

// How many other branches have a figure on the same line and month, and how many of those are
// outside their normal range on the same side.
pub data Comparison { filed: Int, same_side: Int }

type Side = below | inside | above

// How many branches have a figure on one line in one month, and how many are on each side.
data Spread { filed: Int, below: Int, above: Int }

// Many explanations are about the same line and month, so each of those is counted just once.
pub type Survey { spreads: Map<(Text, Month), Spread> }

// A line's id and a month.
pub type Topic = (Text, Month)

// Gives those in which an explanation may have a figure to list.
pub fn topics_of(book: Book, saved: Explanation) -> List<Topic> {
  filed = book.returns.keys().filter(month => saved.terms.include_month(month))
  filed.map(month => (copy saved.line_id, month))
}

// This is for a caller that has already loaded every branch's book.
pub fn Survey.of_books(db: State, books: [Book], topics: [Topic]) -> Survey {
  peers = books.map(book => Peer { returns: book.returns, own_ranges: book.own_ranges })
  Survey.of(db, peers, topics)
}

// This reads just the returns that it needs, which is far quicker than loading the books.
pub fn Survey.load(db: State, user: User, topics: [Topic]) -> Survey {
  wanted = Set.of(topics.map(topic => topic.1))
  loaded = db.branches.all().keys().map(id => {
    reader = access.reader(db, user, id)
    (records.latest_in(db.filings, reader, wanted), records.own_ranges_of(db.own_ranges, reader))
  })

  Survey.of(db, loaded.map(it => Peer { returns: it.0, own_ranges: it.1 }), topics)
}

// What a survey needs of one branch. It's borrowed, since a copy could double the queue's memory.
data Peer { returns: read Map<Month, Filing>, own_ranges: read OwnRanges }

fn Survey.of(db: State, peers: [Peer], topics: [Topic]) -> Survey {
  distinct = Set.of(topics).keys()
  Survey { spreads: Map.of(distinct, topic => (topic, spread_of(db, peers, topic.0, topic.1))) }
}

// The figure is one of the book's odd ones. It was counted with the rest, so it's taken off.
pub fn Survey.compare(self, book: Book, figure: Figure) -> Comparison {
  spread = @spreads.get((figure.line_id, figure.month)) else panic("a listed figure is surveyed")
  is_above = side_of(figure.amount, book.normal(figure.line_id, figure.month)) is :above
  Comparison {
    filed: spread.filed - 1,
    same_side: (if is_above { spread.above } else { spread.below }) - 1,
  }
}

fn spread_of(db: State, peers: [Peer], line_id: Str, month: Month) -> Spread {
  firms = (db.lines.get(line_id) else panic("a line is never removed")).normal.in_month(month)
  sides = peers.map(peer => peer.side(line_id, month, firms))
  Spread {
    filed: sides.count(side => side is not none),
    below: sides.count(side => side == :below),
    above: sides.count(side => side == :above),
  }
}

fn Peer.side(self, line_id: Str, month: Month, firms: Range) -> Side? {
  figure = try @returns.get(month)?.figure_on(line_id)
  side_of(figure.amount, @own_ranges.in_month(line_id, month) else firms)
}

fn side_of(amount: Amount, normal: Range) -> Side {
  if amount < normal.low { :below } else if amount > normal.high { :above } else { :inside }
}
