// The rules about filing a return and correcting it.
import server/private_rows { Reader }
import server/saved_state { Tx }
import ../../share/flags
import ../../share/own_ranges { normal_range }
import ../book { Book }
import ../corrected_flags { flags_corrected_by }
import ../facts
import ../records { Filing }
import ../state { State }
import ./helpers { all_saved }

pub fn enforce(before: State, after: State, edit tx: Tx) {
  var kept = tx.keeps_rule(
    "a correction never erases what was filed before",
    after.filings.all_old_rows(before.filings, _ => false),
  )
  proved require kept

  // The filing with the highest number is the one that counts.
  kept = tx.keeps_rule(
    "a branch's filings are numbered as they're filed",
    after.filings.all_changes(before.filings, (key, _, _) => {
      key.1 == before.filings.count_under(key.0) + 1
    }),
  )
  proved require kept

  kept = tx.keeps_rule(
    "only a branch's manager files its returns, and in their own name",
    all_saved(before.filings, after.filings, (key, filing, reader) => {
      before.postings.get(tx.user_id) == key.0
        and reader.owner == key.0
        and filing.branch_id == key.0
        and filing.filer_id == tx.user_id
        and filing.filed_at == tx.now
    }),
  )
  proved require kept

  kept = tx.keeps_rule(
    "a correction keeps its return's lines",
    all_saved(before.filings, after.filings, (_, filing, reader) => {
      keeps_its_lines(before, filing, reader)
    }),
  )
  proved require kept

  kept = tx.keeps_rule(
    "nobody files a flagged figure without a reason",
    all_saved(before.filings, after.filings, (_, filing, reader) => {
      gives_every_reason(after, filing, reader)
    }),
  )
  proved require kept

  kept = tx.keeps_rule(
    "a correction records just the flagged figures that it changes",
    all_saved(before.filings, after.filings, (_, filing, reader) => {
      records_its_flags(before, filing, reader)
    }),
  )
  proved require kept
}

fn keeps_its_lines(before: State, filing: Filing, reader: Reader) -> Bool {
  claim result == facts.keeps_lines(before, reader.owner, filing)

  latest = records.latest_filings(before.filings, reader)
  corrected = latest.get(filing.month) else return true
  filing.entries.map(it => it.line_id) == corrected.entries.map(it => it.line_id)
}

fn gives_every_reason(db: State, filing: Filing, reader: Reader) -> Bool {
  claim result == facts.has_reasons(db, reader.owner, filing)

  covers = records.all_of(db.explanations, reader).map(explanation => explanation.cover())
  own = records.own_ranges_of(db.own_ranges, reader)
  filing.figures().all(figure => {
    line = db.lines.get(figure.line_id) else return false
    normal =
      normal_range(own.in_month(figure.line_id, figure.month), line.normal.in_month(figure.month))
    flags.judge(figure, normal, covers) != :needs_reason
  })
}

fn records_its_flags(before: State, filing: Filing, reader: Reader) -> Bool {
  claim result == facts.records_its_flags(before, reader.owner, filing)

  recorded = filing.corrected_flags else return false
  changed = flags_corrected_by(Book.load(before, reader), filing)
  recorded.all(it => changed.has(it)) and changed.all(it => recorded.has(it))
}
