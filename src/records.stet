// What a branch sends in: its returns and its explanations. Each is saved as a private row, whose
// owner is the branch.
import server/private_rows { Private, Reader }
import server/store
import ../share/amounts { Amount }
import ../share/flags { Cover, Figure }
import ../share/months { Month }
import ../share/terms { Status, Terms }

// The key is the branch's id, and a number that counts that branch's rows from 1. An id that all
// the branches drew from would show a manager how busy the others are.
pub type BranchTable<T: Copy + Owned> = store.Table<(Text, Int), Private<T>>

pub type Reason = Text
  where not it.is_blank() and it.char_count() <= 2_000, "Give a reason, in up to 2,000 characters."

pub type Note = Text where it.char_count() <= 2_000, "Keep the note to 2,000 characters."

pub data Entry { line_id: Text, amount: Amount }

// One version of a month's return. A correction is another filing, and the latest one counts.
pub data Filing {
  branch_id: Text,
  month: Month,
  entries: List<Entry>,
  filer_id: Text,
  filed_at: Moment,
}

pub fn Filing.figures(self) -> List<Figure> { @entries.map(entry => @figure_for(entry)) }

pub fn Filing.figure_on(self, line_id: Str) -> Figure? {
  @figure_for(try @entries.first_where(entry => entry.line_id == line_id))
}

fn Filing.figure_for(self, entry: Entry) -> Figure {
  Figure { branch_id: @branch_id, line_id: entry.line_id, month: @month, amount: entry.amount }
}

// Who accepted, returned or withdrew an explanation.
pub data Decision { decider_id: Text, decided_at: Moment, note: Note = "" }

pub data Explanation {
  branch_id: Text,
  number: Int,
  line_id: Text,
  terms: Terms,
  reason: Reason,
  author_id: Text,
  sent_at: Moment,
  follows: Int? = none,  // the number of the one that it revises, widens or extends
  status: Status = :waiting,
  decision: Decision? = none,
}

pub fn Explanation.cover(self) -> Cover {
  Cover {
    number: @number,
    branch_id: @branch_id,
    line_id: @line_id,
    terms: @terms,
    status: @status,
  }
}

pub fn open<T: Copy + Owned>(stored: Private<T>, reader: Reader) -> T {
  copy (stored.read(reader) else panic("a row is saved under its own branch"))
}

// Returns all the rows of the reader's branch, oldest first.
pub fn all_of<T: Copy + Owned>(table: BranchTable<T>, reader: Reader) -> List<T> {
  table.all().under(reader.owner).map(row => open(row.value(), reader))
}
