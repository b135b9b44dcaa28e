// Takes random steps on the running server and on the model in model.tests, and compares them. This
// covers what the proofs don't, such as that every proper call gets through.
import calls { Edit, Seen }
import server/scenarios { Reply, TestClient, wait }
import ../share/amounts { Amount, Number, Range, range }
import ../share/flags { Figure }
import ../share/months { Month, month }
import ../share/own_ranges { Period, Setting }
import ../share/terms { Terms }
import ./board
import ./cases { Case }
import ./explanations { Proposal }
import ./filing { Sheet, SheetRow }
import ./firm { Firm, new_firm, revision_of, seen_line }
import ./home
import ./lines
import ./main { play }
import ./model {
  Amended, Asked, Item, Level, Model, Place, Span, Spot, When, all_months, between, this_month,
}
import ./ranges
import ./readings { Reading }
import ./records { Effect }
import ./returns
import ./review
import ./summaries { Summary }
import ./tallies { Tally }
import ./trends { Mark }
import ./unseen_corrections { Correction }

// Picks an explanation, a filing or a correction by counting back from the newest.
type Pick = Int where 0 <= it <= 3

type Choice = leave | firms | own(Level, Level)

type Step =
  | file(Place, When, wages: Level, refunds: Level, explained_until: When)
  | file_with_no_reason(Place, When, wages: Level, refunds: Level)
  | correct(Pick, wages: Level, refunds: Level)
  | mark_seen(Pick)
  | explain(Place, Item, When, When, Level, Level)
  | revise(Pick, When, When, Level, Level)
  | withdraw(Pick)
  | accept(Pick)
  | send_back(Pick)
  | set_normal(Item, When, Level, Level)
  | set_own(Place, first: When, last: When?, wages: Choice, refunds: Choice)
  | retire_or_restore(Item)
  | close(Place, last_month: When)

// A short run seldom gets as far as an explanation that has run out.
type Steps = List<Step> where 25 <= it.size <= 40

test "whatever people do, the server agrees with the model" (steps: Steps) with scenarios {
  set_time_limit(10m)
  play_both(steps)
}

// Random steps seldom get this far.
test "one that has run out comes back if its renewal is returned or withdrawn" with scenarios {
  ending: Step = each(:send_back(0), :withdraw(0))
  play_both([:file(:leeds, 0, 3, 1, 0), :accept(0), :revise(0, 0, 1, 3, 3), ending])
}

test "an explanation is labelled rightly after any correction, and whatever follows that"
    with scenarios {
  set_time_limit(10m)
  corrected: Step = :correct(0, each(2, 3, 4), 1)
  next: Step = each(
    :correct(0, 3, 1),
    :revise(0, 0, 0, 3, 4),
    :revise(0, 1, 1, 3, 4),
    :explain(:leeds, :wages, 0, 1, 3, 4),
    :set_normal(:wages, 0, 0, 4),
    :set_own(:leeds, 0, 0, :own(3, 3), :leave),
  )

  play_both([:file(:leeds, 0, 3, 1, 0), corrected, next])
}

test "a revision isn't labelled by the correction that its first version was sent with"
    with scenarios {
  play_both([
    :file(:leeds, 1, 1, 0, 1),
    :correct(0, 1, 3),
    :correct(0, 1, 1),
    :revise(0, 1, 2, 0, 0),
  ])
}

test "a waiting explanation is closed or kept rightly, whichever months a change is for"
    with scenarios {
  set_time_limit(10m)
  change: Step = :set_own(:leeds, each(0, 1), each(none, 0, 1, 2), :own(3, each(3, 4)), :leave)
  play_both([:file(:leeds, 0, 3, 1, 1), :file(:leeds, 1, 3, 1, 1), change])
}

fn play_both(steps: [Step]) {
  play(() => {
    var both = Both { firm: new_firm() }
    for step in steps {
      both.take_step(step)
      both.compare_returns()
      both.compare_queue()
      both.compare_explanations()
      for place in Place.all {
        both.compare_ranges(place)
        both.compare_to_do_list(place)
      }

      for when in all_months() {
        both.compare_board(when)
        both.compare_download(when)
      }

      wait(1s)
    }
  })
}

data Both { firm: Firm, model: Model = Model {} }

// ## The model's words in the server's

fn month_at(when: Int) -> Month { months.plus(month("2026-11"), when) }

fn amount_of(item: Item, level: Int) -> Amount {
  Number(if item is :wages { 14_000 + 4_000 * level } else { 500 * level - 500 })
}

fn range_of(item: Item, levels: Span) -> Range {
  range(amount_of(item, levels.from), amount_of(item, levels.to))
}

fn Both.manager(self, place: Place) -> TestClient {
  if place is :leeds { @firm.ann } else { @firm.bo }
}

fn Both.branch_id(self, place: Place) -> Text {
  if place is :leeds { @firm.leeds } else { @firm.york }
}

fn Both.line_id(self, item: Item) -> Text {
  if item is :wages { @firm.wages } else { @firm.refunds }
}

fn Both.figure(self, spot: Spot) -> Figure {
  Figure {
    branch_id: @branch_id(spot.place),
    line_id: @line_id(spot.item),
    month: month_at(spot.when),
    amount: amount_of(spot.item, @model.figures[spot]),
  }
}

fn Both.proposal(self, asked: Asked) -> Proposal {
  Proposal {
    line_id: @line_id(asked.item),
    reason: "Refit",
    terms: Terms {
      range: range_of(asked.item, asked.levels),
      first_month: month_at(asked.months.from),
      last_month: month_at(asked.months.to),
    },
  }
}

// ## Steps

fn Both.take_step(edit self, step: Step) {
  match step {
    :file(place, when, wages, refunds, until) => @file(place, when, [wages, refunds], until)
    :file_with_no_reason(place, when, wages, refunds) => @file(place, when, [wages, refunds], none)
    :correct(pick, wages, refunds) => @correct(pick, [wages, refunds])
    :mark_seen(pick) => @mark_seen(pick)
    :explain(place, item, a, b, x, y) =>
      @explain(Asked { place, item, months: between(a, b), levels: between(x, y) })
    :revise(pick, a, b, x, y) => @revise(pick, between(a, b), between(x, y))
    :withdraw(pick) => @withdraw(pick)
    :accept(pick) => @review(pick, is_accepted: true)
    :send_back(pick) => @review(pick, is_accepted: false)
    :set_normal(item, when, x, y) => @set_normal(item, when, between(x, y))
    :set_own(place, first, last, wages, refunds) => @set_own(place, first, last, [wages, refunds])
    :retire_or_restore(item) => @retire_or_restore(item)
    :close(place, when) => @close(place, when)
  }
}

// The server has to refuse a call exactly when the model does.
fn Both.follow(edit self, reply: Reply, next: Model?) {
  expect if next is none { reply.status() == 400 } else { reply.status() == 200 }
  if next is some(changed) { @model = changed }
}

fn picked(pick: Pick, count: Size) -> Int? {
  if count == 0 { none } else { count - 1 - pick % count }
}

fn Both.file(edit self, place: Place, when: Int, levels: [Int], explained_until: Int?) {
  var was = Sheet { rows: [] }, typed = Sheet { rows: [] }
  var figures = List<(Spot, Int)>(), reasons = List<Asked>()
  for item in @model.items_to_file(place, when) {
    (spot, level, line_id) = (Spot { place, when, item }, levels[Int(item)], @line_id(item))
    was.rows.push(SheetRow {
      line_id,
      amount: @model.figures.get(spot).map(it => amount_of(item, it)),
    })

    typed.rows.push(SheetRow { line_id, amount: amount_of(item, level) })
    figures.push((spot, level))
    if explained_until is some(until) {
      reasons.push(Asked {
        place,
        item,
        months: between(when, until),
        levels: between(level, level),
      })
    }
  }

  proposals = reasons.map(it => @proposal(it))
  call = Server.filing.file(@branch_id(place), month_at(when), Edit.of(was, typed), proposals)
  @follow(@manager(place).post_call(call), @model.file(figures, reasons))
}

fn Both.correct(edit self, pick: Pick, levels: [Int]) {
  at = picked(pick, @model.filings.size) else return
  (place, when) = @model.filings[at]
  @file(place, when, levels, when)
}

fn Both.mark_seen(edit self, pick: Pick) {
  at = picked(pick, @model.amended.size) else return
  Amended { spot, filing_number, is_cleared, .. } = @model.amended[at]
  call = Server.review.mark_seen(@branch_id(spot.place), filing_number, @line_id(spot.item))
  reply = @firm.rae.post_call(call)
  if is_cleared { @follow(reply, @model.mark_seen(at)) } else { expect reply.status() == 404 }
}

fn Both.explain(edit self, asked: Asked) {
  call = Server.explanations.send(@branch_id(asked.place), none, @proposal(asked))
  @follow(@manager(asked.place).post_call(call), @model.explain(asked))
}

fn Both.revise(edit self, pick: Pick, new_months: Span, levels: Span) {
  at = picked(pick, @model.asked.size) else return
  asked = Asked { ..@model.asked[at], months: new_months, levels, status: :waiting }
  call = Server.explanations.send(@branch_id(asked.place), @model.number(at), @proposal(asked))
  @follow(@manager(asked.place).post_call(call), @model.revise(at, asked))
}

fn Both.withdraw(edit self, pick: Pick) {
  at = picked(pick, @model.asked.size) else return
  place = @model.asked[at].place
  call = Server.explanations.withdraw(@branch_id(place), @model.number(at))
  @follow(@manager(place).post_call(call), @model.withdraw(at))
}

fn Both.review(edit self, pick: Pick, is_accepted: Bool) {
  at = picked(pick, @model.asked.size) else return
  (branch_id, number) = (@branch_id(@model.asked[at].place), @model.number(at))
  reply = if is_accepted {
    @firm.rae.post_call(Server.review.accept(branch_id, number))
  } else {
    @firm.rae.post_call(Server.review.send_back(branch_id, number, "No"))
  }

  @follow(reply, @model.decide(at, if is_accepted { :accepted } else { :returned }))
}

fn Both.set_normal(edit self, item: Item, start: Int, levels: Span) {
  next = @model.set_firms_range(item, start, levels)
  (first, normal, told) = (month_at(start), range_of(item, levels), @effect_of(next))
  expect @firm.office.send(Server.lines.preview_range(@line_id(item), first, normal)) == told
  seen = seen_line(@firm.office, @line_id(item))
  @firm.office.send(Server.lines.change_range(seen, first, normal, told))
  @model = next
}

fn Both.set_own(edit self, place: Place, first: Int, until: Int?, choices: [Choice]) {
  var chosen = List<(Item, Span?)>()
  for item in Item.all {
    match choices[Int(item)] {
      :leave => {}
      :firms => chosen.push((item, none))
      :own(x, y) => chosen.push((item, between(x, y)))
    }
  }

  last = until.map(it => max(first, it))
  next = @model.set_own_ranges(place, first, last, chosen)
  period = Period { first_month: month_at(first), last_month: last.map(month_at) }
  settings = chosen.map(((item, levels)) => Setting {
    line_id: @line_id(item),
    range: levels.map(it => range_of(item, it)),
  })

  // The server refuses the change unless its own counts are these.
  revision = revision_of(@firm.office, @branch_id(place))
  call = Server.ranges.set(@branch_id(place), revision, period, settings, @effect_of(next))
  @follow(@firm.office.post_call(call), if chosen.is_empty() { none } else { next })
}

fn Both.effect_of(self, next: Model) -> Effect {
  (was, now) = (@model.flagged(), next.flagged())
  Effect {
    newly_flagged: now.count(spot => not was.has(spot)),
    cleared: was.count(spot => not now.has(spot)),
  }
}

fn Both.retire_or_restore(edit self, item: Item) {
  if @model.retired.has(item) {
    @firm.put_back(@line_id(item))
    @model.retired.swap_remove(item)
  } else {
    @firm.retire(@line_id(item))
    @model.retired.add(item)
  }
}

fn Both.close(edit self, place: Place, last: Int) {
  @firm.close(@branch_id(place), month_at(last))
  @model.last_months[place] = last
}

// ## Comparisons

fn Both.compare_ranges(self, place: Place) {
  shown = @firm.office.send(Server.ranges.show(@branch_id(place)))
  for item in Item.all {
    for when in all_months() {
      (spot, it) = (Spot { place, when, item }, month_at(when))
      spans = shown.lines[Int(item)].spans.filter(
        span => (span.first_month else it) <= it <= (span.last_month else it)
      )
      expect spans.map(span => (span.range, span.is_own))
        == [(range_of(item, @model.normal(spot)), @model.own_ranges.has(spot))]
    }
  }
}

fn Both.compare_returns(self) {
  for place in Place.all {
    for when in 0..=this_month {
      spots = @model.filed(place, when)
      if spots.is_empty() { continue }
      shown = @firm.rae.send(Server.returns.show(@branch_id(place), month_at(when)))
      @compare_readings(shown.readings, spots)
      expect shown.versions.sum(it => it.seen.size)
        == @model.amended.count(it => it.is_seen and spots.has(it.spot))
    }
  }
}

fn Both.compare_readings(self, shown: [Reading], spots: [Spot]) {
  expect shown.map(it => it.figure) == spots.map(it => @figure(it))
  expect shown.map(it => it.standing) == spots.map(it => @model.standing(it))
  expect shown.map(it => it.normal) == spots.map(it => range_of(it.item, @model.normal(it)))
  expect shown.map(it => it.is_own_range) == spots.map(it => @model.own_ranges.has(it))
}

fn Both.compare_queue(self) {
  :review(queue) = @firm.rae.send(Server.home.show()) else panic("a reviewer gets the queue")
  waiting = @model.with_status(:waiting)
  @compare_summaries(queue.waiting.map(case => case.summary), waiting)
  for i, case in queue.waiting {
    asked = @model.asked[waiting[i]]
    @compare_figures(case, asked)
    expect case.occasion == @model.occasion(asked) and case.may_decide
  }

  @compare_corrections(queue.corrected, @model.corrected_after_a_flag())
  @compare_summaries(queue.run_out, Place.all.flat_map(place => @model.run_out(place)))
  @compare_readings(queue.with_branches, Place.all.flat_map(place => @model.unexplained(place)))
  expect queue.latest == @tally(Place.all, this_month - 1)
}

// The queue has only those that are waiting.
fn Both.compare_explanations(self) {
  for at, asked in @model.asked {
    case = @firm.rae.send(Server.cases.show(@branch_id(asked.place), @model.number(at)))
    @compare_figures(case, asked)
  }
}

fn Both.compare_figures(self, shown: Case, asked: Asked) {
  spots = @model.odd_figures_in(asked)
  @compare_readings(shown.readings, spots)
  expect shown.comparisons == spots.map(spot => @model.comparison(spot))
}

fn Both.compare_corrections(self, shown: [Correction], amended: [Amended]) {
  expect shown.size == amended.size
  for i, it in shown {
    Amended { spot, filing_number, was, now, .. } = amended[i]
    expect (it.branch_id, it.filing_number) == (@branch_id(spot.place), filing_number)
    expect (it.flag.line_id, it.month) == (@line_id(spot.item), month_at(spot.when))
    expect (it.flag.was, it.flag.now) == (amount_of(spot.item, was), amount_of(spot.item, now))
  }
}

fn Both.compare_to_do_list(self, place: Place) {
  :branch(shown) =
    @manager(place).send(Server.home.show()) else panic("a manager gets their branch")
  owed = all_months().filter(when => @model.owes_return(place, when))
  expect shown.due == owed.filter(when => when < this_month).map(month_at)
  expect (shown.may_file_early is not none) == owed.has(this_month)
  @compare_readings(shown.unexplained, @model.unexplained(place))
  @compare_summaries(shown.run_out, @model.run_out(place))

  filed = all_months().filter(when => not @model.filed(place, when).is_empty())
  expect shown.returns == filed.reversed().map(when => @tally([place], when))
  in_use = Item.all.filter(item => not @model.retired.has(item))
  expect shown.trends.map(trend => trend.points.filter_map(point => point.mark))
    == in_use.map(item => all_months().filter_map(when => @mark(Spot { place, when, item })))
}

fn Both.compare_board(self, when: Int) {
  shown = @firm.rae.send(Server.board.show(month_at(when)))
  items = Item.all.filter(item => {
    not @model.retired.has(item)
      or Place.all.any(place => @model.figures.has(Spot { place, when, item }))
  })

  expect shown.tally == @tally(Place.all, when)
  expect shown.columns.map(it => (it.line_id, it.normal))
    == items.map(item => (@line_id(item), range_of(item, @model.firms_range(item, when))))
  expect shown.rows.map(row => row.branch_id) == Place.all.map(place => @branch_id(place))
  for i, place in Place.all {
    row = shown.rows[i]
    expect row.marks == items.map(item => @mark(Spot { place, when, item }))
    expect row.own_ranges == items.map(item => {
      @model.own_ranges.get(Spot { place, when, item }).map(it => range_of(item, it))
    })

    expect (row.progress is :filed) == (not @model.filed(place, when).is_empty())
    expect (row.progress is :due) == (@model.owes_return(place, when) and when < this_month)
    expect (row.progress is :not_due) == (@model.owes_return(place, when) and when == this_month)
  }
}

fn Both.compare_download(self, when: Int) {
  rows = Place.all.flat_map(place => @model.filed(place, when)).map(spot => {
    Range { low, high } = range_of(spot.item, @model.normal(spot))
    status = @model.standing(spot).label.lower_ascii()
    "{spot.place.name},{spot.item.name},{@figure(spot).amount},{low},{high},{status}"
  })

  // board.tests has the exact text, with its quotes and capitals.
  sheet = @firm.rae.get("/downloads/{month_at(when)}").body.replace("\"", "").lower_ascii()
  expect sheet.lines()[1..].map(line => Text(line)) == rows
}

fn Both.compare_summaries(self, shown: [Summary], positions: [Int]) {
  expect shown.map(it => (it.branch_id, it.number, it.line_id, it.terms)) == positions.map(at => {
    asked = @model.asked[at]
    (@branch_id(asked.place), @model.number(at), @line_id(asked.item), @proposal(asked).terms)
  })
}

fn Both.mark(self, spot: Spot) -> Mark? {
  Mark {
    amount: amount_of(spot.item, try @model.figures.get(spot)),
    standing: @model.standing(spot),
  }
}

fn Both.tally(self, places: [Place], when: Int) -> Tally {
  standings = places.flat_map(place => @model.filed(place, when)).map(it => @model.standing(it))
  filed = places.count(place => not @model.filed(place, when).is_empty())
  Tally {
    month: month_at(when),
    filed,
    expected: filed + places.count(place => @model.owes_return(place, when)),
    normal: standings.count(it => it is :normal),
    covered: standings.count(it => it is :covered),
    flagged: standings.count(it => it is :in_review | :needs_reason),
  }
}
