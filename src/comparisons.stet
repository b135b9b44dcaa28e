// Whether an odd figure was odd at other branches too. This reads their returns and their own
// ranges, so it's never for a manager.
import server/backend { User }
import ../share/amounts { Amount, Range }
import ../share/flags { Figure }
import ../share/months { Month }
import ../share/own_ranges { OwnRanges, normal_range }
import ./access
import ./book { Book }
import ./facts
import ./records { Explanation, Filing }
import ./state { State }

// How many other branches have a figure on the same line and month, and how many of those are
// outside their normal range on the same side.
pub data Comparison { filed: Int, same_side: Int }

type Side = below | inside | above

// How many branches have a figure on one line in one month, and how many are on each side.
data Spread { filed: Int, below: Int, above: Int }

// Many explanations are about the same line and month, so each of those is counted just once.
pub type Survey { spreads: Map<(Text, Month), Spread> }

// A line's id and a month.
pub type Topic = (Text, Month)

// Gives those in which an explanation may have a figure to list.
pub fn topics_of(book: Book, saved: Explanation) -> List<Topic> {
  filed = book.returns.keys().filter(month => saved.terms.include_month(month))
  filed.map(month => (copy saved.line_id, month))
}

// This is for a caller that has already loaded every branch's book.
pub fn Survey.of_books(db: State, books: [Book], topics: [Topic]) -> Survey {
  proved require every book in books { book.matches(db) }
  proved require is_permutation(books.map(it => it.branch_id), facts.branch_ids(db))
  claim result.matches(db)

  peers = books.map(book => Peer {
    branch_id: book.branch_id,
    returns: book.returns,
    own_ranges: book.own_ranges,
  })

  Survey.of(db, peers, topics)
}

// This reads just the returns that it needs, which is far quicker than loading the books.
pub fn Survey.load(db: State, user: User, topics: [Topic]) -> Survey {
  claim if succeeds { result.matches(db) }

  wanted = Set.of(topics.map(topic => topic.1))
  loaded = db.branches.all().keys().map(id => Extract.load(db, user, id, wanted))
  peers = loaded.map(it => Peer {
    branch_id: it.branch_id,
    returns: it.returns,
    own_ranges: it.own_ranges,
  })

  prove identical(peers.map(it => it.branch_id), facts.branch_ids(db))
  prove every topic in topics { wanted.has(topic.1) }
  Survey.of(db, peers, topics)
}

// The part of a branch's book that's about some months.
data Extract { branch_id: Text, returns: Map<Month, Filing>, own_ranges: OwnRanges }

fn Extract.load(db: State, user: User, branch_id: Str, wanted: Set<Month>) -> Extract {
  claim if succeeds {
    result.branch_id == branch_id
      and identical(result.own_ranges, records.saved_ranges(db.own_ranges, branch_id))
      and records.are_latest_in(db.filings, branch_id, result.returns, wanted.keys())
  }

  reader = access.reader(db, user, branch_id)
  Extract {
    branch_id,
    returns: records.latest_in(db.filings, reader, wanted),
    own_ranges: records.own_ranges_of(db.own_ranges, reader),
  }
}

// What a survey needs of one branch. It's borrowed, since a copy could double the queue's memory.
data Peer { branch_id: read Text, returns: read Map<Month, Filing>, own_ranges: read OwnRanges }

fn Survey.of(db: State, peers: [Peer], topics: [Topic]) -> Survey {
  proved require is_permutation(peers.map(it => it.branch_id), facts.branch_ids(db))
  proved require every topic in topics {
    every peer in peers { peer.matches(db, topic.1) }
  }

  claim result.matches(db)

  distinct = Set.of(topics).keys()
  Survey { spreads: Map.of(distinct, topic => (topic, spread_of(db, peers, topic.0, topic.1))) }
}

// The figure is one of the book's odd ones. It was counted with the rest, so it's taken off.
pub fn Survey.compare(self, book: Book, figure: Figure) -> Comparison {
  claim every db: State {
    if @matches(db) and book.matches(db) and is_odd(db, book.branch_id, figure) {
      result.is_of(db, book.branch_id, figure)
    }
  }

  spread = @spreads.get((figure.line_id, figure.month)) else panic("a listed figure is surveyed")
  is_above = side_of(figure.amount, book.normal(figure.line_id, figure.month)) is :above
  others = Comparison {
    filed: spread.filed - 1,
    same_side: (if is_above { spread.above } else { spread.below }) - 1,
  }

  prove every db: State {
    if @matches(db) and book.matches(db) and is_odd(db, book.branch_id, figure) {
      others.is_of(db, book.branch_id, figure)
    }
  } by {
    takes_itself_off(db, book.branch_id, figure, spread, others)
  }

  others
}

fn spread_of(db: State, peers: [Peer], line_id: Text, month: Month) -> Spread {
  proved require is_permutation(peers.map(it => it.branch_id), facts.branch_ids(db))
  proved require every peer in peers { peer.matches(db, month) }
  claim result.is_of(db, line_id, month)

  firms = (db.lines.get(line_id) else panic("a line is never removed")).normal.in_month(month)
  sides = peers.map(peer => peer.sides(line_id, month, firms))
  spec order = peers.map(it => it.branch_id)
  spec ids = facts.branch_ids(db)
  proof counts_agree(
    sides,
    it => not it.is_empty(),
    order,
    ids,
    id => facts.has_figure(db, id, line_id, month),
  )
  proof counts_agree(
    sides,
    it => it.has(:below),
    order,
    ids,
    id => facts.has_low_figure(db, id, line_id, month),
  )
  proof counts_agree(
    sides,
    it => it.has(:above),
    order,
    ids,
    id => facts.has_high_figure(db, id, line_id, month),
  )
  Spread {
    filed: sides.count(it => not it.is_empty()),
    below: sides.count(it => it.has(:below)),
    above: sides.count(it => it.has(:above)),
  }
}

// Gives the side of each of its figures on that line in that month, of which there's one or none.
fn Peer.sides(self, line_id: Text, month: Month, firms: Range) -> List<Side> {
  claim every db: State {
    if @matches(db, month) and db.lines.row(line_id)?.normal.in_month(month) == firms {
      result.is_empty() == (not facts.has_figure(db, @branch_id, line_id, month))
        and result.has(:below) == facts.has_low_figure(db, @branch_id, line_id, month)
        and result.has(:above) == facts.has_high_figure(db, @branch_id, line_id, month)
    }
  }

  filing = @returns.get(month) else return []
  normal = normal_range(@own_ranges.in_month(line_id, month), firms)
  filing.figures_on(line_id).map(figure => side_of(figure.amount, normal))
}

fn side_of(amount: Amount, normal: Range) -> Side {
  if amount < normal.low { :below } else if amount > normal.high { :above } else { :inside }
}

// ## What's proved

// This is the rule, for one of the branch's odd figures. It counts only the other branches.
pub spec fn Comparison.is_of(self, db: State, branch_id: Text, figure: Figure) -> Bool {
  opaque

  Figure { line_id, month, .. } = figure
  normal = facts.normal_range(db, branch_id, line_id, month) else return false
  others = facts.branch_ids(db).filter(id => id != branch_id)
  @filed == others.count(id => facts.has_figure(db, id, line_id, month))
    and @same_side
      == if figure.amount > normal.high {
        others.count(id => facts.has_high_figure(db, id, line_id, month))
      } else {
        others.count(id => facts.has_low_figure(db, id, line_id, month))
      }
}

pub spec fn Survey.matches(self, db: State) -> Bool {
  opaque

  every topic, spread in @spreads { spread.is_of(db, topic.0, topic.1) }
}

spec fn Spread.is_of(self, db: State, line_id: Text, month: Month) -> Bool {
  opaque

  ids = facts.branch_ids(db)
  @filed == ids.count(id => facts.has_figure(db, id, line_id, month))
    and @below == ids.count(id => facts.has_low_figure(db, id, line_id, month))
    and @above == ids.count(id => facts.has_high_figure(db, id, line_id, month))
}

// Whether this has the branch's own ranges, and its latest filing for the month if there is one.
spec fn Peer.matches(self, db: State, month: Month) -> Bool {
  opaque

  identical(@own_ranges, records.saved_ranges(db.own_ranges, @branch_id))
    and records.are_latest_in(db.filings, @branch_id, @returns, [month])
}

pub spec fn is_odd(db: State, branch_id: Text, figure: Figure) -> Bool {
  facts.is_filed(db, branch_id, figure) and not facts.is_normal(db, branch_id, figure)
}

// Nobody reads a count such as "4 of 3", or one that a branch could reach only by counting itself.
pub proof fn stays_in_bounds(shown: Comparison, db: State, branch_id: Text, figure: Figure) {
  require db.branches.row(branch_id) is not none and shown.is_of(db, branch_id, figure)
  claim 0 <= shown.same_side <= shown.filed < db.branches.size()

  Figure { line_id, month, .. } = figure
  others = facts.branch_ids(db).filter(id => id != branch_id)
  counts_fewer(
    others,
    id => facts.has_high_figure(db, id, line_id, month),
    id => facts.has_figure(db, id, line_id, month),
  )
  counts_fewer(
    others,
    id => facts.has_low_figure(db, id, line_id, month),
    id => facts.has_figure(db, id, line_id, month),
  )
}

// ## Lemmas

proof fn takes_itself_off(
  db: State,
  branch_id: Text,
  figure: Figure,
  all: Spread,
  others: Comparison,
) {
  require db.branches.row(branch_id) is not none and is_odd(db, branch_id, figure)
  require all.is_of(db, figure.line_id, figure.month) and others.filed == all.filed - 1
  require facts.normal_range(db, branch_id, figure.line_id, figure.month) is some(normal)
    and others.same_side == (if figure.amount > normal.high { all.above } else { all.below }) - 1
  claim others.is_of(db, branch_id, figure)

  Figure { line_id, month, .. } = figure
  count_others(db, branch_id, id => facts.has_figure(db, id, line_id, month))
  if facts.normal_range(db, branch_id, line_id, month) is some(normal)
      and figure.amount > normal.high {
    count_others(db, branch_id, id => facts.has_high_figure(db, id, line_id, month))
  } else {
    count_others(db, branch_id, id => facts.has_low_figure(db, id, line_id, month))
  }
}

proof fn counts_agree<T: Exact>(
  items: [T],
  f: fn(T) -> Bool,
  order: [Text],
  ids: [Text],
  g: fn(Text) -> Bool,
) {
  require is_permutation(order, ids) and items.size == order.size
  require every i in 0..items.size { f(items[i]) == g(order[i]) }
  claim items.count(f) == ids.count(g)

  prove order.count(g) == order.map(g).count(it => it)
}

proof fn counts_fewer(ids: [Text], f: fn(Text) -> Bool, g: fn(Text) -> Bool) {
  require every id in ids {
    if f(id) { g(id) }
  }

  claim ids.count(f) <= ids.count(g)
}

// Leaving a branch out takes one from a count that it's in.
proof fn count_others(db: State, branch_id: Text, f: fn(Text) -> Bool) {
  require db.branches.row(branch_id) is not none and f(branch_id)
  claim facts.branch_ids(db).filter(id => id != branch_id).count(f)
    == facts.branch_ids(db).count(f) - 1

  ids = facts.branch_ids(db)
  prove every j in 0..ids.size {
    every i in 0..j { ids[i] != ids[j] }
  }

  prove ids.has(branch_id)
}
