// A small firm for scenes to start from. A scene begins on March 1, 2027.
import calls { Edit, Seen }
import extra/data_table { Query }
import server/scenarios { TestClient }
import ../share/amounts { Amount, Range, range }
import ../share/flags { Standing }
import ../share/months { Month, month }
import ../share/own_ranges { Setting, period }
import ../share/terms { Terms }
import ./account { signed_in }
import ./branches
import ./explanations { Proposal }
import ./filing { Sheet, SheetRow }
import ./lines { Line }
import ./people { invited }
import ./range_log
import ./ranges
import ./records { Effect, Reason }
import ./state { Branch }
import ./summaries { Stage, Summary }
import ./review
import ./returns

pub data Firm {
  office: TestClient,
  rae: TestClient,  // a reviewer
  ann: TestClient,  // the manager of Leeds
  bo: TestClient,   // the manager of York
  leeds: Text,
  york: Text,
  wages: Text,    // normally from £18,000 to £22,000
  refunds: Text,  // normally up to £500
}

// Both branches owe returns from this month.
pub fn new_firm(first_month: Str = "2026-11") -> Firm {
  office = signed_in("admin")
  leeds = office.send(Server.branches.add("Leeds", month(first_month)))
  york = office.send(Server.branches.add("York", month(first_month)))
  wages = office.send(Server.lines.add("Wages", :pounds, range(18_000, 22_000)))
  refunds = office.send(Server.lines.add("Refunds", :pounds, range(0, 500)))
  ann = invited("ann", :manager, leeds).0
  (bo, rae) = (invited("bo", :manager, york).0, invited("rae", :reviewer).0)
  Firm { office, rae, ann, bo, leeds, york, wages, refunds }
}

pub fn proposal(
  line_id: Str,
  expected: Range,
  first: Str,
  last: Str,
  reason: Reason = "Refit",
) -> Proposal {
  Proposal {
    line_id,
    reason,
    terms: Terms { range: expected, first_month: month(first), last_month: month(last) },
  }
}

// Wages will be from £24,000 to £26,000, from November to January.
pub fn Firm.refit(self) -> Proposal {
  proposal(@wages, range(24_000, 26_000), "2026-11", "2027-01")
}

// Ann sends an explanation for Leeds.
pub fn Firm.explain(self, asked: Proposal, follows: Int? = none) {
  _ = @ann.send(Server.explanations.send(@leeds, follows, asked))
}

pub fn Firm.accept(self, number: Int) { @rae.send(Server.review.accept(@leeds, number)) }

pub fn seen_line(office: TestClient, line_id: Str) -> Seen<Line> {
  all = office.send(Server.lines.list())
  Seen.of(all.first_where(line => line.id == line_id) else panic("there's no such line"))
}

pub fn Firm.retire(self, line_id: Str) {
  @office.send(Server.lines.set_retired(seen_line(@office, line_id), true))
}

pub fn Firm.put_back(self, line_id: Str) {
  @office.send(Server.lines.set_retired(seen_line(@office, line_id), false))
}

pub fn Firm.close(self, branch_id: Str, last_return: Month) {
  all = @office.send(Server.branches.list())
  was = all.first_where(it => it.id == branch_id)?.details else panic("there's no such branch")
  closing = Edit.of(was, Branch { ..was, last_month: last_return })
  _ = @office.send(Server.branches.update(branch_id, closing))
}

pub const no_effect = Effect { newly_flagged: 0, cleared: 0 }

// Someone changes the firm's range for a line, once they're told what that does.
pub fn change_range(office: TestClient, line_id: Str, start: Str, normal: Range) {
  seen = seen_line(office, line_id)
  told = office.send(Server.lines.preview_range(line_id, month(start), normal))
  office.send(Server.lines.change_range(seen, month(start), normal, told))
}

pub fn Firm.set_normal_wages(self, start: Str, normal: Range) {
  change_range(@office, @wages, start, normal)
}

pub fn Firm.set_normal_refunds(self, start: Str, normal: Range) {
  change_range(@office, @refunds, start, normal)
}

pub fn revision_of(office: TestClient, branch_id: Str) -> Seen<Int> {
  Seen.of(office.send(Server.ranges.show(branch_id)).revision)
}

// Someone sets a branch's ranges for some months.
pub fn set_ranges(
  office: TestClient,
  branch_id: Str,
  first: Str,
  last: Str?,
  settings: List<Setting>,
) {
  told = office.send(Server.ranges.preview(branch_id, period(first, last), settings))
  office.send(
    Server.ranges.set(
      branch_id,
      revision_of(office, branch_id),
      period(first, last),
      settings,
      told,
    )
  )
}

// Head office gives Leeds its own range for wages, or with none puts it back on the firm's.
pub fn Firm.set_own_wages(self, first: Str, last: Str?, own: Range?) {
  set_ranges(@office, @leeds, first, last, [Setting { line_id: @wages, range: own }])
}

pub fn Firm.changes_recorded(self) -> Int { @rae.send(Server.range_log.list(Query {})).total }

// Gives the newest explanations that someone may see.
pub fn first_page(reader: TestClient) -> List<Summary> {
  reader.send(Server.explanations.list(Query {})).page.rows
}

// Gives the stages of Leeds's explanations, oldest first.
pub fn Firm.stages(self) -> List<Stage> {
  first_page(@ann).reversed().map(summary => summary.stage)
}

pub fn Firm.sheet(self, wages: Amount?, refunds: Amount?) -> Sheet {
  Sheet {
    rows: [
      SheetRow { line_id: @wages, amount: wages },
      SheetRow { line_id: @refunds, amount: refunds },
    ],
  }
}

// Ann files or corrects a return for Leeds.
pub fn Firm.file(
  self,
  in_month: Str,
  wages: Amount,
  refunds: Amount,
  reasons: List<Proposal> = [],
) {
  file_as(@ann, @leeds, in_month, @sheet(wages, refunds), reasons)
}

// Ann files refunds of £900 for November, and gives a reason for £800 to £1,000.
pub fn Firm.file_900(self) {
  @file("2026-11", 20_000, 900, [proposal(@refunds, range(800, 1_000), "2026-11", "2026-11")])
}

pub fn Firm.file_york(
  self,
  in_month: Str,
  wages: Amount,
  refunds: Amount,
  reasons: List<Proposal> = [],
) {
  file_as(@bo, @york, in_month, @sheet(wages, refunds), reasons)
}

pub fn file_as(
  manager: TestClient,
  branch_id: Str,
  in_month: Str,
  sheet: Sheet,
  reasons: List<Proposal>,
) {
  saved = manager.send(Server.returns.form_for(branch_id, month(in_month))).sheet
  _ = manager.send(Server.filing.file(branch_id, month(in_month), Edit.of(saved, sheet), reasons))
}

// Gives how Leeds's wages and refunds stand in a month.
pub fn Firm.standings(self, in_month: Str) -> List<Standing> {
  @rae.send(Server.returns.show(@leeds, month(in_month))).readings.map(it => it.standing)
}
