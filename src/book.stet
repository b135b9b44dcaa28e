// A book is everything that one branch has sent in. Flags are worked out from it whenever they're
// needed, and never saved, so they can't fall out of step with the ranges and explanations.
import calls
import server/private_rows { Reader }
import ../share/amounts { Range }
import ../share/flags { Cover, Figure, Standing }
import ../share/months { Month }
import ../share/own_ranges { OwnRanges, normal_range }
import ./facts
import ./lines { Line }
import ./records { Explanation, Filing, Sighting, are_all, are_latest, have_all_clearing }
import ./state { Branch, State }

pub data Book {
  branch_id: Text,
  branch: Branch,
  lines: Map<Text, Line>,  // by id
  own_ranges: OwnRanges,
  returns: Map<Month, Filing>,            // each month's latest filing, earliest month first
  clearing: List<(Int, Filing)>,          // the corrections that cleared a flag, with their numbers
  sightings: Map<(Int, Text), Sighting>,  // by filing number and line id
  explanations: List<Explanation>,
  covers: List<Cover>,
  contributors: Set<Text>,  // the ids of all who have filed, corrected or explained anything
}

pub fn Book.load(db: State, reader: Reader) -> Book {
  claim result.branch_id == reader.owner and result.matches(db)

  filings = records.numbered(db.filings, reader)
  explanations = records.all_of(db.explanations, reader)
  contributors = contributors_to(filings, explanations)
  prove are_contributors(contributors, db, reader.owner)
  Book {
    branch_id: reader.owner,
    branch: db.branches.get(reader.owner) else panic("a reader is for a branch that exists"),
    lines: Map.of(lines.all(db), line => (line.id, line)),
    own_ranges: records.own_ranges_of(db.own_ranges, reader),
    clearing: filings.filter(((_, filing)) => not filing.cleared_flags().is_empty()),
    returns: records.latest_of(filings),
    sightings: by_correction(records.all_of(db.sightings, reader)),
    covers: explanations.map(explanation => explanation.cover()),
    explanations,
    contributors,
  }
}

fn by_correction(sightings: [Sighting]) -> Map<(Int, Text), Sighting> {
  Map.of(sightings, it => ((it.filing_number, it.line_id), it))
}

fn contributors_to(filings: [(Int, Filing)], explanations: [Explanation]) -> Set<Text> {
  claim every id: Text {
    result.has(id)
      == ((any it in filings { it.1.filer_id == id })
        or any it in explanations { it.author_id == id })
  }

  Set.of(filings.map(((_, it)) => it.filer_id) + explanations.map(it => it.author_id))
}

// Whether this has just what's saved: the lines, the branch, and the branch's rows.
pub spec fn Book.matches(self, db: State) -> Bool {
  opaque

  (every id: Text { identical(@lines.get(id)?.normal, db.lines.row(id)?.normal) })
    and (every id: Text { @lines.get(id)?.is_retired == db.lines.row(id)?.is_retired })
    and identical(db.branches.row(@branch_id), some(@branch))
    and identical(@own_ranges, records.saved_ranges(db.own_ranges, @branch_id))
    and are_latest(db.filings, @branch_id, @returns)
    and have_all_clearing(db.filings, @branch_id, @clearing)
    and are_seen(@sightings, db, @branch_id)
    and are_contributors(@contributors, db, @branch_id)
    and are_all(db.explanations, @branch_id, @explanations)
    and identical(@covers, @explanations.map(explanation => explanation.cover()))
}

pub spec fn are_seen(sightings: Map<(Int, Text), Sighting>, db: State, branch_id: Text) -> Bool {
  opaque

  every key: (Int, Text) {
    sightings.has(key) == facts.is_seen(db, branch_id, key.0, key.1)
  }
}

pub spec fn are_contributors(ids: Set<Text>, db: State, branch_id: Text) -> Bool {
  opaque

  every id: Text { ids.has(id) == facts.has_contributed(db, branch_id, id) }
}

pub fn Book.line(self, id: Str) -> read Line {
  @lines.get(id) else panic("a line is never removed")
}

// This is for an id that came from a caller.
pub fn Book.check_has_line(self, id: Str) {
  claim every db: State {
    if @matches(db) { succeeds == (db.lines.row(id) is not none) }
  }

  if not @lines.has(id) { fail calls.not_found("There's no such line.") }
}

pub fn Book.normal(self, line_id: Str, month: Month) -> Range {
  claim every db: State {
    if @matches(db) { facts.normal_range(db, @branch_id, line_id, month) == result }
  }

  normal_range(@own_ranges.in_month(line_id, month), @line(line_id).normal.in_month(month))
}

pub fn Book.has_own_range(self, line_id: Str, month: Month) -> Bool {
  @own_ranges.in_month(line_id, month) is not none
}

pub fn Book.standing(self, figure: Figure) -> Standing {
  claim every db: State {
    if @matches(db) { result == facts.standing(db, @branch_id, figure) }
  }

  flags.judge(figure, @normal(figure.line_id, figure.month), @covers)
}

// Names a figure in a message, as in "Wages of £25,000 in May 2027".
pub fn Book.describe(self, figure: Figure) -> Text {
  line = @line(figure.line_id)
  "{line.name} of {line.unit.show(figure.amount)} in {months.long(figure.month)}"
}

// Gives a line's figures, earliest first.
pub fn Book.figures_on(self, line_id: Str) -> List<Figure> {
  claim every db: State {
    if @matches(db) {
      every figure: Figure {
        result.has(figure) == (figure.line_id == line_id and facts.is_filed(db, @branch_id, figure))
      }
    }
  }

  var found = List<Figure>()
  for _, filing in @returns {
    invariant every figure: Figure {
      found.has(figure)
        == (figure.line_id == line_id
          and any month, done in @returns { not _rest.has(month) and facts.is_on(done, figure) })
    }

    found.append(filing.figures_on(line_id))
  }

  found
}

// Gives the figures that an explanation includes, and that are outside the normal range.
pub fn Book.odd_figures_in(self, saved: Explanation) -> List<Figure> {
  claim every db: State {
    if @matches(db) {
      every figure: Figure {
        result.has(figure)
          == (facts.is_filed(db, @branch_id, figure)
            and facts.includes(saved, figure)
            and not facts.is_normal(db, @branch_id, figure))
      }
    }
  }

  @figures_on(saved.line_id)
    .filter(it => saved.cover().includes(it) and @standing(it) is not :normal)
}

// Gives the flagged figures, earliest first.
pub fn Book.flagged(self) -> List<Figure> {
  claim every db: State {
    if @matches(db) {
      every figure: Figure {
        result.has(figure)
          == (facts.is_filed(db, @branch_id, figure) and facts.is_flagged(db, @branch_id, figure))
      }
    }
  }

  var found = List<Figure>()
  for _, filing in @returns {
    invariant every figure: Figure {
      found.has(figure)
        == (@standing(figure).is_flagged()
          and any month, done in @returns { not _rest.has(month) and facts.is_on(done, figure) })
    }

    found.append(filing.figures().filter(figure => @standing(figure).is_flagged()))
  }

  found
}

// Gives those that the branch still has to explain.
pub fn Book.unexplained(self) -> List<Figure> {
  claim every db: State {
    if @matches(db) {
      every figure: Figure {
        result.has(figure) == facts.is_unexplained(db, @branch_id, figure)
      }
    }
  }

  @flagged().filter(figure => @standing(figure) is :needs_reason)
}

// Gives the flagged figures that are normal in `other`, which is this book with other ranges.
pub fn Book.flags_cleared_in(self, other: Book) -> List<Figure> {
  claim every before: State {
    every after: State {
      if @matches(before) and other.matches(after) and other.branch_id == @branch_id {
        every figure: Figure {
          result.has(figure) == facts.is_cleared(before, after, @branch_id, figure)
        }
      }
    }
  }

  @flagged().filter(figure => other.standing(figure) is :normal)
}

// Whether that filing cleared a flag on that line, and nobody has marked it as seen.
pub fn Book.awaits_sighting(self, filing_number: Int, line_id: Str) -> Bool {
  claim every db: State {
    if @matches(db) {
      result == facts.awaits_sighting(db, @branch_id, filing_number, line_id)
    }
  }

  not @sightings.has((filing_number, line_id)) and @clearing.any(((number, filing)) => {
    number == filing_number and filing.cleared_flags().any(flag => flag.line_id == line_id)
  })
}

pub fn Book.is_open_in(self, month: Month) -> Bool {
  @branch.first_month <= month <= (@branch.last_month else month)
}

pub fn Book.lacks_return(self, month: Month) -> Bool {
  claim every db: State {
    if @matches(db) { result == facts.owes_return(db, @branch_id, month) }
  }

  @is_open_in(month) and not @returns.has(month)
}
