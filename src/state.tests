// These tests break each rule in src/rules/ on purpose. The mutations never do, so nothing else
// would notice if a rule were weakened or removed.
import server/private_rows { Private }
import ../share/amounts { Amount, Number, Range, range }
import ../share/months { month }
import ../share/own_ranges { Setting, period }
import ../share/terms { Status, Terms }
import ./records { CorrectedFlag, Decision, Effect, Entry, RangeChange }

fn a_branch(name: Name) -> Branch { Branch { name, first_month: month("2026-01") } }

fn a_line(name: Name) -> Line {
  Line { name, unit: :pounds, normal: Normal { first: range(10, 20) } }
}

// January's return, as the branch's manager would file it.
pub fn january(branch_id: Str, wages: Amount) -> Filing {
  Filing {
    branch_id,
    month: month("2027-01"),
    entries: [Entry { line_id: "wages", amount: wages }],
    filer_id: if branch_id == "leeds" { "ann" } else { "bo" },
    filed_at: Moment.epoch(),
    corrected_flags: [],
  }
}

fn a_filing(branch_id: Str, wages: Amount) -> Private<Filing> {
  Private(branch_id, january(branch_id, wages))
}

// Ann asks for wages of 30 to 40 at Leeds, in January and February.
pub fn asked(number: Int) -> Explanation {
  Explanation {
    branch_id: "leeds",
    number,
    line_id: "wages",
    terms: Terms {
      range: range(30, 40),
      first_month: month("2027-01"),
      last_month: month("2027-02"),
    },
    reason: "A refit",
    author_id: "ann",
    sent_at: Moment.epoch(),
  }
}

fn decided(number: Int, status: Status, decider_id: Str) -> Explanation {
  Explanation {
    ..asked(number),
    status,
    decision: Decision { decider_id, decided_at: Moment.epoch() },
  }
}

pub fn save(edit db: State, explanation: Explanation) {
  db.explanations.put(
    (explanation.branch_id, explanation.number),
    Private(explanation.branch_id, explanation),
  )
}

fn give_own_wages(edit db: State, branch_id: Str, wages: Range) {
  var own = OwnRanges {}
  own.set(period("2027-01"), Setting { line_id: "wages", range: wages })
  db.own_ranges.put(branch_id, Private(branch_id, own))
}

fn logged_by(changer_id: Str) -> LoggedChange {
  LoggedChange {
    change: RangeChange { branch_id: none, period: period("2027-01"), settings: [] },
    effect: Effect { newly_flagged: 0, cleared: 0 },
    changer_id,
    changed_at: Moment.epoch(),
  }
}

// The same as `is_allowed_from`, for an edit that's recorded as a change of range.
fn may_change_range(before: State, user_id: Str, role: Role, make_edit: fn(edit State)) -> Bool {
  is_allowed_from(before, user_id, role, db => {
    make_edit(edit db)
    db.range_log.insert(1, logged_by(user_id))
  })
}

// Ann manages Leeds, whose first explanation is waiting and whose second is accepted.
pub fn starting_state() -> State {
  var db = State {}
  db.branches.insert("leeds", a_branch("Leeds"))
  db.branches.insert("york", a_branch("York"))
  db.lines.insert("wages", a_line("Wages"))
  db.lines.insert("rent", a_line("Rent"))
  db.postings.insert("ann", "leeds")
  db.postings.insert("bo", "york")
  db.filings.insert(("leeds", 1), a_filing("leeds", 15))
  save(edit db, asked(1))
  save(edit db, decided(2, :accepted, "rae"))
  db
}

// Returns whether the rules let someone make this edit to the starting state.
fn is_allowed(user_id: Str, role: Role, make_edit: fn(edit State)) -> Bool {
  is_allowed_from(starting_state(), user_id, role, make_edit)
}

fn is_allowed_from(before: State, user_id: Str, role: Role, make_edit: fn(edit State)) -> Bool {
  var after = copy before, tx = saved_state.fake_tx(user_id, Moment.epoch(), role.rank())
  make_edit(edit after)
  saved_state.run_rules(before, after, edit tx)
  tx.broken_rule is none
}

test "only head office changes the set-up" {
  for role in Role.all {
    may = role is :head_office
    expect is_allowed("ann", role, db => db.names.put("bo", "Bo")) == may
    expect is_allowed("ann", role, db => db.branches.put("hull", a_branch("Hull"))) == may
    expect is_allowed("ann", role, db => db.branches.put("leeds", a_branch("Hull"))) == may
    expect is_allowed("ann", role, db => db.postings.put("ann", "york")) == may
    expect is_allowed("ann", role, db => db.inviters.put("bo", "ann")) == may
    expect is_allowed("ann", role, db => db.lines.put("wages", a_line("Pay"))) == may
    expect may == may_change_range(starting_state(), "ann", role, db => {
      give_own_wages(edit db, "york", range(1, 2))
    })
  }
}

test "a branch may be closed and a line retired, but neither is deleted" {
  closed = Branch { ..a_branch("Leeds"), last_month: month("2027-01") }
  retired = Line { ..a_line("Wages"), is_retired: true }
  expect is_allowed("hal", :head_office, db => db.branches.put("leeds", closed))
  expect is_allowed("hal", :head_office, db => db.lines.put("wages", retired))
  expect not is_allowed("hal", :head_office, db => db.branches.remove("leeds"))
  expect not is_allowed("hal", :head_office, db => db.lines.remove("wages"))
}

test "a line keeps its unit" {
  in_euros = Line { ..a_line("Pay"), unit: :euros }
  expect is_allowed("hal", :head_office, db => db.lines.put("pay", in_euros))
  expect not is_allowed("hal", :head_office, db => db.lines.put("wages", in_euros))
}

test "a manager is posted to a real branch" {
  expect not is_allowed("hal", :head_office, db => db.postings.put("ann", "hull"))
}

test "own ranges are saved as a real branch's" {
  (key, owner) = (each("york", "hull"), each("york", "hull", "leeds"))
  may = may_change_range(starting_state(), "hal", :head_office, db => {
    db.own_ranges.put(key, Private(owner, OwnRanges {}))
  })

  expect may == (key == "york" and owner == "york")
}

test "every change of range is recorded" {
  wider = Line { ..a_line("Wages"), normal: Normal { first: range(0, 99) } }
  expect not is_allowed("hal", :head_office, db => db.lines.put("wages", wider))
  expect not is_allowed("hal", :head_office, db => give_own_wages(edit db, "york", range(1, 2)))
}

test "a change of range is recorded for good, in order and in its maker's name" {
  var before = starting_state()
  honest = logged_by("hal")
  before.range_log.insert(1, logged_by("ivy"))
  for (role, number, logged, may) in [
    (Role.head_office, 2, copy honest, true),
    (Role.reviewer, 2, copy honest, false),
    (Role.head_office, 1, copy honest, false),
    (Role.head_office, 3, copy honest, false),
    (Role.head_office, 2, logged_by("ivy"), false),
    (Role.head_office, 2, LoggedChange { ..honest, changed_at: Moment.epoch() + 1s }, false),
  ] {
    expect is_allowed_from(before, "hal", role, db => db.range_log.put(number, logged)) == may
  }

  expect not is_allowed_from(before, "hal", :head_office, db => db.range_log.remove(1))
}

test "nobody clears a flag by changing a range, where they've filed or explained anything" {
  (user_id, high, is_firms) = (each("ann", "bo"), each(49, 50), each(true, false))
  var before = starting_state()
  before.filings.insert(("leeds", 2), a_filing("leeds", 50))
  wider = range(10, Number(high))
  may = may_change_range(before, user_id, :head_office, db => {
    if is_firms {
      db.lines.put("wages", Line { ..a_line("Wages"), normal: Normal { first: wider } })
    } else {
      give_own_wages(edit db, "leeds", wider)
    }
  })

  expect may == (user_id == "bo" or high == 49)
}

test "an invitation is saved in its sender's name" {
  expect not is_allowed("hal", :head_office, db => db.inviters.put("bo", "ivy"))
}

test "no unused invitation outlasts its sender's time at head office" {
  (role, is_disabled) = (Role.all[each(0..3)], each(false, true))
  var db = starting_state()
  var tx = saved_state.fake_tx("hal", Moment.epoch(), Role.head_office.rank())
  [sender, invitee] = ["ivy@example.com", "jo@example.com"].map(address => {
    members.add_account(edit tx, address, members.no_password(), database).to_member()
  }) else panic("there are two")

  db.inviters.insert(invitee.id, sender.id)
  members.set_role(edit tx, sender.id, role.rank(), members.allowed_by_app(), database)
  if is_disabled {
    members.disable(edit tx, sender.id, members.allowed_by_app(), database)
  }

  saved_state.run_rules(db, db, edit tx)
  expect (tx.broken_rule is none) == (role is :head_office and not is_disabled)
}

fn may_save(user_id: Str, role: Role, explanation: Explanation) -> Bool {
  is_allowed(user_id, role, db => save(edit db, explanation))
}

fn may_file(user_id: Str, role: Role, filing: Filing) -> Bool {
  is_allowed(user_id, role, db => db.filings.put(("leeds", 2), Private("leeds", filing)))
}

test "a correction never erases what was filed before" {
  expect is_allowed("ann", :manager, db => db.filings.put(("leeds", 2), a_filing("leeds", 16)))
  expect not is_allowed("ann", :manager, db => db.filings.put(("leeds", 1), a_filing("leeds", 16)))
  expect not is_allowed("ann", :manager, db => db.filings.remove(("leeds", 1)))
}

test "a new filing takes its branch's next number, so that it's the latest" {
  key = ("leeds", each(-1, 0, 3))
  expect not is_allowed("ann", :manager, db => db.filings.put(key, a_filing("leeds", 16)))
}

test "a correction keeps its return's lines, though another month may have others" {
  (wages, rent) = (Entry { line_id: "wages", amount: 16 }, Entry { line_id: "rent", amount: 16 })
  entries: List<Entry> = each([], [rent], [wages, rent])
  changed = Filing { ..january("leeds", 16), entries }
  expect not may_file("ann", :manager, changed)
  expect may_file("ann", :manager, Filing { ..changed, month: month("2027-02") })
}

test "only a branch's manager files its returns" {
  (user_id, role) = each(("bo", Role.manager), ("hal", Role.head_office))
  expect not may_file(user_id, role, Filing {
    ..january("leeds", 16),
    filer_id: each(user_id, "ann"),
  })

  expect not is_allowed("ann", :manager, db => db.filings.put(("leeds", 2), a_filing("york", 16)))
}

test "a filing says truly whose it is, who filed it and when" {
  honest = january("leeds", 16)
  expect may_file("ann", :manager, honest)
  expect not may_file("ann", :manager, Filing { ..honest, branch_id: "york" })
  expect not may_file("ann", :manager, Filing { ..honest, filer_id: "bo" })
  expect not may_file("ann", :manager, Filing { ..honest, filed_at: Moment.epoch() + 1s })
  expect not is_allowed(
    "ann",
    :manager,
    db => db.filings.put(("leeds", 2), Private("york", honest)),
  )
}

test "nobody files a flagged figure without a reason" {
  expect is_allowed("ann", :manager, db => db.filings.put(("leeds", 2), a_filing("leeds", 40)))
  expect not is_allowed("ann", :manager, db => db.filings.put(("leeds", 2), a_filing("leeds", 41)))
  on_no_line = [Entry { line_id: "tips", amount: 15 }]
  expect not may_file("ann", :manager, Filing {
    ..january("leeds", 15),
    month: month("2027-02"),
    entries: on_no_line,
  })

  expect is_allowed("bo", :manager, db => db.filings.put(("york", 1), a_filing("york", 20)))
  expect not is_allowed("bo", :manager, db => db.filings.put(("york", 1), a_filing("york", 40)))
}

test "whether a figure needs a reason goes by its branch's own range" {
  var db = starting_state()
  give_own_wages(edit db, "leeds", range(50, 60))
  for (wages, may) in [(15, false), (35, true), (55, true)] {
    filing = Filing { ..january("leeds", Number(wages)), month: month("2027-02") }
    expect may == is_allowed_from(db, "ann", :manager, after => {
      after.filings.put(("leeds", 2), Private("leeds", filing))
    })
  }
}

fn wages_flag(was: Amount, now: Amount, is_cleared: Bool) -> CorrectedFlag {
  CorrectedFlag { line_id: "wages", was, now, is_cleared }
}

test "a correction records just the flagged figures that it changes" {
  // Wages of 10 to 20 are normal, 30 to 40 are covered, and 41 to 50 are in review.
  amounts: List<Amount> = [10, 20, 30, 40, 41, 50]
  (was, now) = (amounts[each(0..6)], amounts[each(0..6)])
  var before = starting_state()
  wider = Terms { ..asked(3).terms, range: range(30, 50) }
  save(edit before, Explanation { ..asked(3), terms: wider })
  before.filings.insert(("leeds", 2), a_filing("leeds", was))

  flag = wages_flag(was, now, is_cleared: now <= 40)
  true_record: List<CorrectedFlag> = if was > 40 and now != was { [flag] } else { [] }
  choices: List<List<CorrectedFlag>?> = [
    none,
    some([]),
    some([flag]),
    some([wages_flag(was, now, is_cleared: now > 40)]),
    some([wages_flag(was + 1, now, flag.is_cleared)]),
    some([flag, wages_flag(was, now + 1, flag.is_cleared)]),
  ]

  for corrected_flags in choices {
    filing = Private("leeds", Filing { ..january("leeds", now), corrected_flags })
    expect is_allowed_from(before, "ann", :manager, db => db.filings.put(("leeds", 3), filing))
      == (corrected_flags == true_record)
  }
}

test "an explanation comes from the branch's manager, and waits for review" {
  expect may_save("ann", :manager, asked(3))
  expect not may_save("ann", :manager, Explanation { ..asked(3), status: :accepted })
  expect not may_save("ann", :manager, decided(3, :waiting, "rae"))
  expect not may_save("ann", :manager, Explanation { ..asked(3), line_id: "tips" })
  expect not may_save(each("ann", "bo"), :manager, Explanation { ..asked(3), author_id: "bo" })
}

test "only a reviewer who didn't write it accepts or returns an explanation, in their own name" {
  status: Status = each(:accepted, :returned)
  expect may_save("rae", :reviewer, decided(1, status, "rae"))
  expect not may_save("rae", :reviewer, decided(1, status, "hal"))
  expect not may_save("bo", :manager, decided(1, status, "bo"))
  expect not may_save("ann", each(:manager, :head_office), decided(1, status, "ann"))
}

test "only its branch withdraws an explanation, and a decision is final" {
  expect may_save("ann", :manager, decided(1, :withdrawn, "ann"))
  expect not may_save("bo", :manager, decided(1, :withdrawn, "bo"))
  expect not may_save("ann", :manager, decided(2, :withdrawn, "ann"))
  expect not may_save("rae", :reviewer, decided(2, :returned, "rae"))
}

test "only a change of range closes an explanation as no longer needed" {
  (number, changes_range) = (each(1, 2), each(true, false))
  may = may_change_range(starting_state(), "hal", :head_office, db => {
    if changes_range { give_own_wages(edit db, "leeds", range(10, 40)) }
    save(edit db, decided(number, :no_longer_needed, "hal"))
  })

  expect may == (changes_range and number == 1)
}

test "a withdrawal never takes a figure's reason away, though a reviewer may return it" {
  // Only the third explanation includes January's wages, as they've been corrected.
  var before = starting_state()
  wider = Terms { ..asked(3).terms, range: range(30, 50) }
  save(edit before, Explanation { ..asked(3), terms: wider })
  before.filings.insert(("leeds", 2), a_filing("leeds", 50))
  withdrawn = Explanation { ..decided(3, :withdrawn, "ann"), terms: wider }
  returned = Explanation { ..decided(3, :returned, "rae"), terms: wider }
  expect not is_allowed_from(before, "ann", :manager, db => save(edit db, withdrawn))
  expect is_allowed_from(before, "rae", :reviewer, db => save(edit db, returned))

  for (revised, includes_it) in [
    (Terms { ..wider, range: range(50, 50), last_month: month("2027-01") }, true),
    (Terms { ..wider, range: range(30, 49.99) }, false),
    (Terms { ..wider, first_month: month("2027-02") }, false),
  ] {
    expect includes_it == is_allowed_from(before, "ann", :manager, db => {
      save(edit db, withdrawn)
      save(edit db, Explanation { ..asked(4), terms: revised, follows: 3 })
    })
  }

  // It may go once the figure is normal, is covered, or is one that it never included.
  before.filings.insert(("leeds", 3), a_filing("leeds", each(20, 40, 51)))
  expect is_allowed_from(before, "ann", :manager, db => save(edit db, withdrawn))
}

test "nobody widens, extends, rewords or deletes an explanation" {
  (user_id, role) = each(("ann", Role.manager), ("rae", Role.head_office))
  original = decided(each(1, 2), :accepted, "rae")
  wider = Terms { ..original.terms, range: range(30, 41) }
  longer = Terms { ..original.terms, last_month: month("2027-03") }
  expect not may_save(user_id, role, Explanation { ..original, terms: wider })
  expect not may_save(user_id, role, Explanation { ..original, terms: longer })
  expect not may_save(user_id, role, Explanation { ..original, reason: "A flood" })
  expect not is_allowed(user_id, role, db => db.explanations.remove(("leeds", original.number)))
}

// The third filing for Leeds has cleared a flag on its wages.
fn with_a_cleared_flag() -> State {
  var db = starting_state()
  corrected = Filing { ..january("leeds", 15), corrected_flags: [wages_flag(50, 15, true)] }
  db.filings.insert(("leeds", 2), a_filing("leeds", 50))
  db.filings.insert(("leeds", 3), Private("leeds", corrected))
  db
}

fn seen_by(reviewer_id: Str) -> Sighting {
  Sighting { filing_number: 3, line_id: "wages", reviewer_id, seen_at: Moment.epoch() }
}

fn may_mark(before: State, user_id: Str, role: Role, sighting: Sighting) -> Bool {
  key = ("leeds", before.sightings.size() + 1)
  is_allowed_from(before, user_id, role, db => db.sightings.put(key, Private("leeds", sighting)))
}

test "only a reviewer marks a correction as seen, in their own name, and only one that's listed" {
  (db, honest) = (with_a_cleared_flag(), seen_by("rae"))
  for role in Role.all {
    expect may_mark(db, "rae", role, honest) == (role is not :manager)
  }

  expect not may_mark(db, "rae", :reviewer, seen_by("hal"))
  expect not may_mark(db, "rae", :reviewer, Sighting { ..honest, seen_at: Moment.epoch() + 1s })
  expect not may_mark(db, "rae", :reviewer, Sighting { ..honest, filing_number: each(2, 4) })
  expect not may_mark(db, "rae", :reviewer, Sighting { ..honest, line_id: "rent" })
  expect not is_allowed_from(db, "rae", :reviewer, after => {
    after.sightings.put(("york", 1), Private("leeds", honest))
  })
}

test "marking a correction as seen is final" {
  var db = with_a_cleared_flag()
  db.sightings.insert(("leeds", 1), Private("leeds", seen_by("rae")))
  expect not may_mark(db, "hal", :head_office, seen_by("hal"))
  expect not is_allowed_from(db, "hal", :head_office, after => after.sightings.remove(("leeds", 1)))
  expect not is_allowed_from(db, "hal", :head_office, after => {
    after.sightings.put(("leeds", 1), Private("leeds", seen_by("hal")))
  })
}

test "nobody reviews for a branch where they've filed or explained anything" {
  // Cy has filed a return that was later corrected, or has sent an explanation with any status.
  (branch_id, has_filed) = (each("leeds", "york"), each(true, false))
  var db = with_a_cleared_flag()
  if has_filed {
    db.filings.put((branch_id, 1), Private(branch_id, Filing {
      ..january(branch_id, 15),
      filer_id: "cy",
    }))
  } else {
    status: Status = each(:waiting, :accepted, :returned, :withdrawn)
    save(edit db, Explanation { ..asked(3), branch_id, author_id: "cy", status })
  }

  for role in [Role.reviewer, Role.head_office] {
    expect may_mark(db, "cy", role, seen_by("cy")) == (branch_id == "york")
    for verdict in [Status.accepted, Status.returned] {
      expect is_allowed_from(db, "cy", role, after => save(edit after, decided(1, verdict, "cy")))
        == (branch_id == "york")
    }
  }
}

// A branch's earlier rows are made by repeating a few of these.
data Sent { status: Status, is_recent: Bool }
type History = List<Sent> where 1 <= it.size <= 4

fn a_month_ago(is_recent: Bool) -> Moment {
  Moment.epoch() - if is_recent { 720h - 1s } else { 720h }
}

test "a branch has up to 500 explanations that are waiting, or were sent lately and withdrawn" (
  history: History,
) {
  var db = starting_state(), unreviewed = 1
  pattern = history + [Sent { status: :withdrawn, is_recent: true }]
  while unreviewed < 499 {
    number = db.explanations.size() + 1
    sent = pattern[number % pattern.size]
    save(edit db, Explanation {
      ..asked(number),
      status: sent.status,
      sent_at: a_month_ago(sent.is_recent),
    })

    if sent.status is :waiting or (sent.status is :withdrawn and sent.is_recent) { unreviewed += 1 }
  }

  for has_room in [true, false, false] {
    next = asked(db.explanations.size() + 1)
    expect is_allowed_from(db, "ann", :manager, after => save(edit after, next)) == has_room
    save(edit db, next)
  }

  // Leeds is now over its limit, which stops neither another branch nor a review.
  yorks = Explanation { ..asked(1), branch_id: "york", author_id: "bo" }
  expect is_allowed_from(db, "bo", :manager, after => save(edit after, yorks))
  expect is_allowed_from(
    db,
    "rae",
    :reviewer,
    after => save(edit after, decided(1, :returned, "rae")),
  )
}

test "a branch files up to 500 times in 30 days" {
  var db = starting_state()
  for number in 2..=509 {
    filing = Filing { ..january("leeds", 15), filed_at: a_month_ago(is_recent: number > 11) }
    db.filings.insert(("leeds", number), Private("leeds", filing))
  }

  for has_room in [true, false] {
    (number, next) = (db.filings.size() + 1, a_filing("leeds", 16))
    expect is_allowed_from(db, "ann", :manager, after => after.filings.put(("leeds", number), next))
      == has_room
    db.filings.put(("leeds", number), next)
  }

  expect is_allowed_from(
    db,
    "bo",
    :manager,
    after => after.filings.put(("york", 1), a_filing("york", 15)),
  )
}
