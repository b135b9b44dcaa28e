// The ranges that head office has given one branch, in place of the firm's.
import json { Json }
import ./amounts { Range }
import ./months { Month }

// Both months are included. With no last month, it has every later one.
pub data Period { first_month: Month, last_month: Month? = none }
  where first_month <= (last_month else first_month), "The last month can't be before the first."

pub Period is Json

// Here and below, no range means that the branch is on the firm's.
pub data Setting { line_id: Text, range: Range? }
pub data OwnChange { start: Month, range: Range? }

pub data OwnRanges {
  by_line: Map<Text, List<OwnChange>> = Map(),  // by line id, and latest first
  revision: Int = 0,  // This goes up at each change, to show that a screen is out of date.
}

// What's normal for a branch, on one line in one month, is its own range, or else the firm's.
pub fn normal_range(own: Range?, firms: Range) -> Range { own else firms }

pub fn OwnRanges.in_month(self, line_id: Str, month: Month) -> Range? {
  range_in(try @by_line.get(line_id), month)
}

pub fn OwnRanges.set(edit self, period: Period, setting: Setting) {
  // This overwrites just that line's range, in just those months.
  claim every line_id: Text {
    every month: Month {
      @in_month(line_id, month)
        == if line_id == setting.line_id and is_during(period, month) {
          setting.range
        } else {
          (old self).in_month(line_id, month)
        }
    }
  }

  earlier = @by_line.get(setting.line_id) else []
  @by_line[setting.line_id] = overwritten(earlier, period, setting.range)
  @revision += 1
}

pub spec fn is_during(period: Period, month: Month) -> Bool {
  period.first_month <= month <= (period.last_month else month)
}

fn range_in(changes: [OwnChange], month: Month) -> Range? {
  (try changes.first_where(change => change.start <= month)).range
}

fn overwritten(changes: [OwnChange], period: Period, range: Range?) -> List<OwnChange> {
  var kept = changes.filter(change => change.start < period.first_month)
  kept.insert(0, OwnChange { start: period.first_month, range })
  last = period.last_month else return kept

  // What was set for the month after the last one takes up again there.
  next = months.plus(last, 1)
  kept.insert(0, OwnChange { start: next, range: range_in(changes, next) })
  later = changes.find_where(change => change.start <= next) else changes.size
  changes[..later] + kept
}
