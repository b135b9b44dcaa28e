// A line's normal range, as it changes over the months.
import json { Json }
import ./amounts { Range }
import ./months { Month }

pub data Change { start: Month, range: Range }

// `first` applies until the earliest change. The changes are listed latest first.
pub data Normal { first: Range, changes: List<Change> = [] }

pub Change is Json
pub Normal is Json

pub fn Normal.in_month(self, month: Month) -> Range {
  @changes.first_where(change => change.start <= month)?.range else @first
}

// Makes `range` normal from `start` on, in place of any later change.
pub fn Normal.changed_from(self, start: Month, range: Range) -> Normal {
  var changes = @changes.filter(change => change.start < start)
  changes.insert(0, Change { start, range })
  Normal { first: @first, changes }
}

// A new range applies from its month on, and never changes what was normal before that.
pub proof fn keeps_the_past(normal: Normal, start: Month, range: Range, month: Month) {
  claim normal.changed_from(start, range).in_month(month)
    == if month < start { normal.in_month(month) } else { range }
}
