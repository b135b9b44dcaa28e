// Whether an odd figure was odd at other branches too. This reads their returns and their own
// ranges, so it's never for a manager.
import server/backend { User }
import ../share/amounts { Amount, Range }
import ../share/flags { Figure }
import ../share/months { Month }
import ../share/own_ranges { OwnRanges, normal_range }
import ./access
import ./book { Book }
import ./facts
import ./records { Explanation, Filing }
import ./state { State }

// How many other branches have a figure on the same line and month, and how many of those are
// outside their normal range on the same side.
pub data Comparison { filed: Int, same_side: Int }

type Side = below | inside | above

// Of the branches counted so far, how many have a figure on one line in one month, and how many of
// those are on each side of what's normal for them.
data Spread { firms_range: Range, filed: Int = 0, below: Int = 0, above: Int = 0 }

// Many explanations are about the same line and month, so each of those is counted just once.
pub type Survey { spreads: Map<Topic, Spread> }

// A line's id and a month.
pub type Topic = (Text, Month)

// Gives those in which an explanation may have a figure to list.
pub fn topics_of(book: Book, saved: Explanation) -> List<Topic> {
  filed = book.returns.keys().filter(month => saved.terms.include_month(month))
  filed.map(month => (copy saved.line_id, month))
}

// This is for a caller that has already loaded every branch's book.
pub fn Survey.of_books(db: State, books: [Book], topics: [Topic]) -> Survey {
  proved require every book in books { book.matches(db) }
  proved require is_permutation(books.map(it => it.branch_id), facts.branch_ids(db))
  claim result.matches(db)

  var survey = Survey.blank(db, topics)
  spec ids = books.map(it => it.branch_id)
  for done, book in books {
    invariant survey.has_counted(db, ids[..done])

    survey.count(book.branch_id, book.returns, book.own_ranges)
  }

  proof counts_in_any_order(survey, db, ids)
  survey
}

// This reads just the returns that it needs, which is far quicker than loading the books.
pub fn Survey.load(db: State, user: User, topics: [Topic]) -> Survey {
  claim if succeeds { result.matches(db) }

  var survey = Survey.blank(db, topics)
  (ids, wanted) = (db.branches.all().keys(), Set.of(topics.map(topic => topic.1)))
  for done, id in ids {
    invariant survey.has_counted(db, ids[..done])
    invariant every topic, _ in survey.spreads { wanted.has(topic.1) }

    reader = access.reader(db, user, id)
    latest = records.latest_in(db.filings, reader, wanted)
    own = records.own_ranges_of(db.own_ranges, reader)
    prove every topic, _ in survey.spreads { are_saved(db, id, latest, own, topic.1) }
    survey.count(id, latest, own)
    prove survey.has_counted(db, ids[..done] + [id])
    prove identical(ids[..done] + [id], ids[..done + 1])
  }

  prove identical(ids, facts.branch_ids(db))
  survey
}

fn Survey.blank(db: State, topics: [Topic]) -> Survey {
  claim result.has_counted(db, [])
  claim every topic, _ in result.spreads { topics.has(topic) }

  Survey {
    spreads: Map.of(Set.of(topics).keys(), topic => {
      line = db.lines.get(topic.0) else panic("a line is never removed")
      (topic, Spread { firms_range: line.normal.in_month(topic.1) })
    }),
  }
}

// Adds one branch to every spread, given its latest filing for each month and its own ranges.
fn Survey.count(edit self, branch_id: Text, latest: Map<Month, Filing>, own: OwnRanges) {
  claim every topic, _ in @spreads { (old @spreads).has(topic) }
  claim every db: State {
    every ids: List<Text> {
      if (old self).has_counted(db, ids)
          and every topic, _ in old @spreads { are_saved(db, branch_id, latest, own, topic.1) } {
        @has_counted(db, ids + [branch_id])
      }
    }
  }

  for topic, edit spread in @spreads { spread = spread.plus(topic, latest, own) }
}

// The figure is one of the book's odd ones. It was counted with the rest, so it's taken off.
pub fn Survey.compare(self, book: Book, figure: Figure) -> Comparison {
  claim every db: State {
    if @matches(db) and book.matches(db) and is_odd(db, book.branch_id, figure) {
      result.is_of(db, book.branch_id, figure)
    }
  }

  spread = @spreads.get((figure.line_id, figure.month)) else panic("a listed figure is surveyed")
  is_above = side_of(figure.amount, book.normal(figure.line_id, figure.month)) is :above
  others = Comparison {
    filed: spread.filed - 1,
    same_side: (if is_above { spread.above } else { spread.below }) - 1,
  }

  prove every db: State {
    if @matches(db) and book.matches(db) and is_odd(db, book.branch_id, figure) {
      others.is_of(db, book.branch_id, figure)
    }
  } by {
    takes_itself_off(db, book.branch_id, figure, spread, others)
  }

  others
}

// Gives the spread with one more branch counted.
fn Spread.plus(self, topic: Topic, latest: Map<Month, Filing>, own: OwnRanges) -> Spread {
  claim every db: State {
    every branch_id: Text {
      every ids: List<Text> {
        if @is_of(db, ids, topic.0, topic.1) and are_saved(db, branch_id, latest, own, topic.1) {
          result.is_of(db, ids + [branch_id], topic.0, topic.1)
        }
      }
    }
  }

  sides = sides_of(topic, @firms_range, latest, own)
  Spread {
    ..self,
    filed: @filed + Int(not sides.is_empty()),
    below: @below + Int(sides.has(:below)),
    above: @above + Int(sides.has(:above)),
  }
}

// Gives the side of each of a branch's figures on that topic, of which there's one or none.
fn sides_of(topic: Topic, firms: Range, latest: Map<Month, Filing>, own: OwnRanges) -> List<Side> {
  claim every db: State {
    every id: Text {
      if are_saved(db, id, latest, own, topic.1)
          and db.lines.row(topic.0)?.normal.in_month(topic.1) == firms {
        result.is_empty() == (not facts.has_figure(db, id, topic.0, topic.1))
          and result.has(:below) == facts.has_low_figure(db, id, topic.0, topic.1)
          and result.has(:above) == facts.has_high_figure(db, id, topic.0, topic.1)
      }
    }
  }

  (line_id, month) = topic
  filing = latest.get(month) else return []
  normal = normal_range(own.in_month(line_id, month), firms)
  filing.figures_on(line_id).map(figure => side_of(figure.amount, normal))
}

fn side_of(amount: Amount, normal: Range) -> Side {
  if amount < normal.low { :below } else if amount > normal.high { :above } else { :inside }
}

// ## What's proved

// This is the rule, for one of the branch's odd figures. It counts only the other branches.
pub spec fn Comparison.is_of(self, db: State, branch_id: Text, figure: Figure) -> Bool {
  opaque

  Figure { line_id, month, .. } = figure
  normal = facts.normal_range(db, branch_id, line_id, month) else return false
  others = facts.branch_ids(db).filter(id => id != branch_id)
  @filed == others.count(id => facts.has_figure(db, id, line_id, month))
    and @same_side
      == if figure.amount > normal.high {
        others.count(id => facts.has_high_figure(db, id, line_id, month))
      } else {
        others.count(id => facts.has_low_figure(db, id, line_id, month))
      }
}

pub spec fn Survey.matches(self, db: State) -> Bool {
  opaque

  @has_counted(db, facts.branch_ids(db))
}

// Whether it has counted just these branches.
spec fn Survey.has_counted(self, db: State, ids: [Text]) -> Bool {
  opaque

  every topic, spread in @spreads { spread.is_of(db, ids, topic.0, topic.1) }
}

spec fn Spread.is_of(self, db: State, ids: [Text], line_id: Text, month: Month) -> Bool {
  opaque

  db.lines.row(line_id)?.normal.in_month(month) == @firms_range
    and @filed == ids.count(id => facts.has_figure(db, id, line_id, month))
    and @below == ids.count(id => facts.has_low_figure(db, id, line_id, month))
    and @above == ids.count(id => facts.has_high_figure(db, id, line_id, month))
}

// Whether these have the branch's own ranges, and its latest filing for the month if there is one.
spec fn are_saved(
  db: State,
  branch_id: Text,
  latest: Map<Month, Filing>,
  own: OwnRanges,
  month: Month,
) -> Bool {
  opaque

  identical(own, records.saved_ranges(db.own_ranges, branch_id))
    and records.are_latest_in(db.filings, branch_id, latest, [month])
}

pub spec fn is_odd(db: State, branch_id: Text, figure: Figure) -> Bool {
  facts.is_filed(db, branch_id, figure) and not facts.is_normal(db, branch_id, figure)
}

// Nobody reads a count such as "4 of 3", or one that a branch could reach only by counting itself.
pub proof fn stays_in_bounds(shown: Comparison, db: State, branch_id: Text, figure: Figure) {
  require db.branches.row(branch_id) is not none and shown.is_of(db, branch_id, figure)
  claim 0 <= shown.same_side <= shown.filed < db.branches.size()

  Figure { line_id, month, .. } = figure
  others = facts.branch_ids(db).filter(id => id != branch_id)
  counts_fewer(
    others,
    id => facts.has_high_figure(db, id, line_id, month),
    id => facts.has_figure(db, id, line_id, month),
  )
  counts_fewer(
    others,
    id => facts.has_low_figure(db, id, line_id, month),
    id => facts.has_figure(db, id, line_id, month),
  )
}

// ## Lemmas

proof fn takes_itself_off(
  db: State,
  branch_id: Text,
  figure: Figure,
  all: Spread,
  others: Comparison,
) {
  require db.branches.row(branch_id) is not none and is_odd(db, branch_id, figure)
  require all.is_of(db, facts.branch_ids(db), figure.line_id, figure.month)
    and others.filed == all.filed - 1
  require facts.normal_range(db, branch_id, figure.line_id, figure.month) is some(normal)
    and others.same_side == (if figure.amount > normal.high { all.above } else { all.below }) - 1
  claim others.is_of(db, branch_id, figure)

  Figure { line_id, month, .. } = figure
  count_others(db, branch_id, id => facts.has_figure(db, id, line_id, month))
  if facts.normal_range(db, branch_id, line_id, month) is some(normal)
      and figure.amount > normal.high {
    count_others(db, branch_id, id => facts.has_high_figure(db, id, line_id, month))
  } else {
    count_others(db, branch_id, id => facts.has_low_figure(db, id, line_id, month))
  }
}

proof fn counts_in_any_order(survey: Survey, db: State, order: [Text]) {
  require survey.has_counted(db, order) and is_permutation(order, facts.branch_ids(db))
  claim survey.matches(db)
}

proof fn counts_fewer(ids: [Text], f: fn(Text) -> Bool, g: fn(Text) -> Bool) {
  require every id in ids {
    if f(id) { g(id) }
  }

  claim ids.count(f) <= ids.count(g)
}

// Leaving a branch out takes one from a count that it's in.
proof fn count_others(db: State, branch_id: Text, f: fn(Text) -> Bool) {
  require db.branches.row(branch_id) is not none and f(branch_id)
  claim facts.branch_ids(db).filter(id => id != branch_id).count(f)
    == facts.branch_ids(db).count(f) - 1

  ids = facts.branch_ids(db)
  prove every j in 0..ids.size {
    every i in 0..j { ids[i] != ids[j] }
  }

  prove ids.has(branch_id)
}
