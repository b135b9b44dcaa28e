// What a branch sends in, and what reviewers make of it. Each is saved as a private row, whose
// owner is the branch.
import server/private_rows { Private, Reader }
import server/store
import ../share/amounts { Amount }
import ../share/flags { Cover, Figure }
import ../share/months { Month }
import ../share/own_ranges { OwnRanges, Period, Setting }
import ../share/terms { Status, Terms }
import ./facts { clears, is_on }

// The key is the branch's id, and a number that counts that branch's rows from 1. An id that all
// the branches drew from would show a manager how busy the others are.
pub type BranchTable<T: Copy + Owned> = store.Table<(Text, Int), Private<T>>

pub type Reason = Text
  where not it.is_blank() and it.char_count() <= 2_000, "Give a reason, in up to 2,000 characters."

pub type Note = Text where it.char_count() <= 2_000, "Keep the note to 2,000 characters."

pub data Entry { line_id: Text, amount: Amount }

// A figure that was flagged just before a correction changed it. The flag is cleared if the new
// amount was then normal or covered.
pub data CorrectedFlag { line_id: Text, was: Amount, now: Amount, is_cleared: Bool }

// One version of a month's return. A correction is another filing, and the latest one counts.
pub data Filing {
  branch_id: Text,
  month: Month,
  entries: List<Entry>,
  filer_id: Text,
  filed_at: Moment,
  corrected_flags: List<CorrectedFlag>? = none,  // none if it's from before these were recorded
}

pub fn Filing.figures(self) -> List<Figure> {
  claim every figure: Figure { result.has(figure) == is_on(self, figure) }

  @entries.map(entry => @figure_for(entry))
}

pub fn Filing.figure_on(self, line_id: Str) -> Figure? {
  @figure_for(try @entries.first_where(entry => entry.line_id == line_id))
}

// A form has each line once, but nothing that lists flags has to rely on that.
pub fn Filing.figures_on(self, line_id: Str) -> List<Figure> {
  claim every figure: Figure {
    result.has(figure) == (figure.line_id == line_id and is_on(self, figure))
  }

  @entries.filter(entry => entry.line_id == line_id).map(entry => @figure_for(entry))
}

pub fn Filing.cleared_flags(self) -> List<CorrectedFlag> {
  claim every flag: CorrectedFlag { result.has(flag) == clears(self, flag) }

  @corrected_flags?.filter(flag => flag.is_cleared) else []
}

fn Filing.figure_for(self, entry: Entry) -> Figure {
  Figure { branch_id: @branch_id, line_id: entry.line_id, month: @month, amount: entry.amount }
}

// Says who marked a correction as seen. It's for the flag that one filing cleared on one line.
pub data Sighting { filing_number: Int, line_id: Text, reviewer_id: Text, seen_at: Moment }

// Who accepted, returned or withdrew an explanation, or made the change of range that closed it.
pub data Decision { decider_id: Text, decided_at: Moment, note: Note = "" }

pub data Explanation {
  branch_id: Text,
  number: Int,
  line_id: Text,
  terms: Terms,
  reason: Reason,
  author_id: Text,
  sent_at: Moment,
  follows: Int? = none,  // the number of the one that it revises, widens or extends
  status: Status = :waiting,
  decision: Decision? = none,
}

pub fn Explanation.cover(self) -> Cover {
  Cover {
    number: @number,
    branch_id: @branch_id,
    line_id: @line_id,
    terms: @terms,
    status: @status,
  }
}

// The record of changes of range is the firm's, so these aren't private rows. With no branch,
// it's a change to the firm's range.
pub data RangeChange { branch_id: Text?, period: Period, settings: List<Setting> }

// How many filed figures a change of range newly flags, and how many flags it clears.
pub data Effect { newly_flagged: Int, cleared: Int }

pub data LoggedChange { change: RangeChange, effect: Effect, changer_id: Text, changed_at: Moment }

pub fn open<T: Copy + Owned>(stored: Private<T>, reader: Reader) -> T {
  copy (stored.read(reader) else panic("a row is saved under its own branch"))
}

// Returns all the rows of the reader's branch with their numbers, oldest first.
pub fn numbered<T: Copy + Owned>(table: BranchTable<T>, reader: Reader) -> List<(Int, T)> {
  claim every (number, row) in result { identical(saved(table, reader.owner, number), some(row)) }
  claim every number: Int {
    saved(table, reader.owner, number) is none or any item in result { item.0 == number }
  }

  claim every j in 0..result.size {
    every i in 0..j { result[i].0 < result[j].0 }
  }

  table.all().under(reader.owner).to_list().map(((key, stored)) => (key.1, open(stored, reader)))
}

// The same, without the numbers.
pub fn all_of<T: Copy + Owned>(table: BranchTable<T>, reader: Reader) -> List<T> {
  claim are_all(table, reader.owner, result)

  numbered(table, reader).map(((_, row)) => row)
}

pub fn own_ranges_of(table: store.Table<Text, Private<OwnRanges>>, reader: Reader) -> OwnRanges {
  claim identical(result, saved_ranges(table, reader.owner))

  open(table.get(reader.owner) else return OwnRanges {}, reader)
}

// Gives each month's latest filing, earliest month first.
pub fn latest_filings(table: BranchTable<Filing>, reader: Reader) -> Map<Month, Filing> {
  claim are_latest(table, reader.owner, result)

  latest_of(numbered(table, reader))
}

// The same, for just some months. It reads back from the newest filing, until it has them all.
pub fn latest_in(
  table: BranchTable<Filing>,
  reader: Reader,
  wanted: Set<Month>,
) -> Map<Month, Filing> {
  claim are_latest_in(table, reader.owner, result, wanted.keys())

  var latest = Map<Month, Filing>()
  keys = table.all().under(reader.owner).keys()
  prove every key in keys { key.0 == reader.owner }
  prove every number: Int {
    saved(table, reader.owner, number) is none or any key in keys { key.1 == number }
  }

  prove every j in 0..keys.size {
    every i in 0..j { keys[i].1 < keys[j].1 }
  }

  for done, key in keys.reversed() {
    invariant every month, kept in latest {
      kept.month == month and is_latest(table, reader.owner, kept)
    }

    invariant every i in keys.size - done..keys.size {
      if saved(table, reader.owner, keys[i].1) is some(it) and wanted.has(it.month) {
        latest.has(it.month)
      }
    }

    if wanted.all(month => latest.has(month)) { break }
    filing = open(table.get(key) else panic("that key was just listed"), reader)
    if wanted.has(filing.month) and not latest.has(filing.month) {
      prove identical(saved(table, reader.owner, key.1), some(filing))
      prove every later: Int {
        later <= key.1 or saved(table, reader.owner, later)?.month != filing.month
      }

      latest[filing.month] = filing
    }
  }

  latest
}

pub fn latest_of(take filings: List<(Int, Filing)>) -> Map<Month, Filing> {
  proved require every j in 0..filings.size {
    every i in 0..j { filings[i].0 < filings[j].0 }
  }

  claim every (_, filing) in old filings { result.has(filing.month) }
  claim every month, kept in result {
    kept.month == month and any (number, filing) in old filings {
      identical(filing, kept) and every it in old filings { it.0 <= number or it.1.month != month }
    }
  }

  var latest = Map<Month, Filing>()
  filings.sort_by(((_, filing)) => filing.month)  // The sort is stable, so a correction comes last.
  spec sorted = filings
  prove every j in 0..sorted.size {
    every i in 0..j {
      if sorted[i].1.month == sorted[j].1.month { sorted[i].0 < sorted[j].0 }
    }
  }

  for done, (_, filing) in take filings {
    invariant every i in 0..done { latest.has(sorted[i].1.month) }
    invariant every month, kept in latest {
      kept.month == month and any i in 0..done {
        identical(sorted[i].1, kept) and every j in i + 1..done { sorted[j].1.month != month }
      }
    }

    latest[filing.month] = filing
  }

  latest
}

// ## What claims say about the tables

// What a branch has saved under a number.
pub spec fn saved<T: Copy + Owned>(table: BranchTable<T>, branch_id: Text, number: Int) -> T? {
  stored = try table.row((branch_id, number))
  stored.read(private_rows.read_as(stored.owner))
}

pub spec fn saved_ranges(
  table: store.Table<Text, Private<OwnRanges>>,
  branch_id: Text,
) -> OwnRanges {
  stored = table.row(branch_id) else return OwnRanges {}
  stored.read(private_rows.read_as(stored.owner)) else OwnRanges {}
}

// Whether these are the branch's rows, with none left out.
pub spec fn are_all<T: Copy + Owned>(table: BranchTable<T>, branch_id: Text, rows: [T]) -> Bool {
  (every row in rows {
    any number: Int { identical(saved(table, branch_id, number), some(row)) }
  })
    and every number: Int {
      if saved(table, branch_id, number) is some(stored) {
        any row in rows { identical(row, stored) }
      }
    }
}

// Whether these are the latest filings of all the months that the branch has filed.
pub spec fn are_latest(
  table: BranchTable<Filing>,
  branch_id: Text,
  latest: Map<Month, Filing>,
) -> Bool {
  (every month, filing in latest {
    filing.month == month and is_latest(table, branch_id, filing)
  })
    and every number: Int {
      if saved(table, branch_id, number) is some(filing) { latest.has(filing.month) }
    }
}

// The same, for just these months.
pub spec fn are_latest_in(
  table: BranchTable<Filing>,
  branch_id: Text,
  latest: Map<Month, Filing>,
  wanted: [Month],
) -> Bool {
  (every month, filing in latest {
    filing.month == month and is_latest(table, branch_id, filing)
  })
    and every number: Int {
      if saved(table, branch_id, number) is some(filing) and wanted.has(filing.month) {
        latest.has(filing.month)
      }
    }
}

// Whether the branch has saved this filing, and no later one for its month.
pub spec fn is_latest(table: BranchTable<Filing>, branch_id: Text, filing: Filing) -> Bool {
  any number: Int {
    identical(saved(table, branch_id, number), some(filing)) and every later: Int {
      later <= number or saved(table, branch_id, later)?.month != filing.month
    }
  }
}

// Whether these are filings of the branch's, and include each one that cleared a flag.
pub spec fn have_all_clearing(
  table: BranchTable<Filing>,
  branch_id: Text,
  filings: [(Int, Filing)],
) -> Bool {
  opaque

  (every (number, filing) in filings { identical(saved(table, branch_id, number), some(filing)) })
    and every number: Int {
      every flag: CorrectedFlag {
        if saved(table, branch_id, number) is some(filing) and clears(filing, flag) {
          any it in filings { it.0 == number }
        }
      }
    }
}
