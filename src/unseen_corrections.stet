// Lists the corrections that cleared a flag, until a reviewer marks them as seen.
import server/backend { User }
import ../share/amounts { Unit }
import ../share/months { Month }
import ./access
import ./account { name_of }
import ./book { Book }
import ./facts
import ./records { CorrectedFlag, Filing }
import ./state { State }

// One flag that a correction cleared, as the page is told of it.
pub data Correction {
  branch_id: Text,
  branch_name: Text,
  filing_number: Int,
  month: Month,
  flag: CorrectedFlag,
  line_name: Text,
  unit: Unit,
  corrector: Text,
  corrected_at: Moment,
  may_mark: Bool,
}

// Gives those that nobody has marked as seen, oldest first.
pub fn list(db: State, user: User, book: Book) -> List<Correction> {
  claim if book.matches(db) { have_all_unseen(result, db, book.branch_id) }
  claim if book.matches(db) {
    every it in result { it.branch_id == book.branch_id and it.is_unseen(db) }
  }

  book.clearing.flat_map(((number, filing)) => unseen_on(db, user, book, number, filing))
}

fn unseen_on(db: State, user: User, book: Book, number: Int, filing: Filing) -> List<Correction> {
  spec is_saved =
    book.matches(db) and identical(records.saved(db.filings, book.branch_id, number), some(filing))
  claim if is_saved {
    every it in result { it.branch_id == book.branch_id and it.is_unseen(db) }
  }

  claim every flag: CorrectedFlag {
    if is_saved and facts.is_unseen(db, book.branch_id, number, flag) {
      any it in result {
        (it.branch_id, it.filing_number, it.flag) == (book.branch_id, number, flag)
      }
    }
  }

  unmarked = filing.cleared_flags().filter(it => not book.sightings.has((number, it.line_id)))
  unmarked.map(flag => Correction {
    branch_id: book.branch_id,
    branch_name: book.branch.name,
    filing_number: number,
    month: filing.month,
    line_name: book.line(flag.line_id).name,
    unit: book.line(flag.line_id).unit,
    flag,
    corrector: name_of(db, filing.filer_id),
    corrected_at: filing.filed_at,
    may_mark: access.may_decide(user, book),
  })
}

// ## What's proved

pub spec fn have_all_unseen(listed: [Correction], db: State, branch_id: Text) -> Bool {
  every number: Int {
    every flag: CorrectedFlag {
      if facts.is_unseen(db, branch_id, number, flag) {
        any it in listed {
          (it.branch_id, it.filing_number, it.flag) == (branch_id, number, flag)
        }
      }
    }
  }
}

// Whether this is waiting to be seen, and has its filing's month and time.
pub spec fn Correction.is_unseen(self, db: State) -> Bool {
  facts.is_unseen(db, @branch_id, @filing_number, @flag)
    and records.saved(db.filings, @branch_id, @filing_number) is some(filing)
    and (filing.month, filing.filed_at) == (@month, @corrected_at)
}
