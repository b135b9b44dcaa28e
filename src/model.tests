// A plain model of SPEC.md and NOTES.md, which random_runs.tests compares with the server. It
// calls none of the server's code. Its world is tiny, so that random steps often meet.
import ../share/flags { Standing }
import ../share/terms { Status }
import ./cases { Occasion }
import ./comparisons { Comparison }

// Months count from November, and this one is March.
pub const this_month = 4

pub fn all_months() -> List<Int> { List.filled_by(this_month + 1, when => Int(when)) }

pub type Place = leeds | york
pub type Item = wages | refunds  // a line of the return
pub type When = Int where 0 <= it <= this_month
pub type Level = Int where 0 <= it <= 4  // an amount, of which 1 and 2 start out normal

// Both ends are included.
pub data Span { from: Int, to: Int }

pub fn between(a: Int, b: Int) -> Span { Span { from: min(a, b), to: max(a, b) } }
pub fn Span.has(self, n: Int) -> Bool { @from <= n <= @to }
fn Span.contains(self, other: Span) -> Bool { @from <= other.from and other.to <= @to }
fn Span.meets(self, other: Span) -> Bool { @has(other.from) or other.has(@from) }

pub data Spot { place: Place, when: Int, item: Item }

pub data Asked {
  place: Place,
  item: Item,
  months: Span,
  levels: Span,
  status: Status = :waiting,
  since: Size = 0,  // how many flagged figures had been corrected when it was first asked
}

pub fn Asked.includes(self, spot: Spot, level: Int) -> Bool {
  @place == spot.place and @item == spot.item and @months.has(spot.when) and @levels.has(level)
}

fn Asked.outlasts(self, ended: Asked) -> Bool {
  (@place, @item) == (ended.place, ended.item)
    and @status is :accepted | :waiting
    and @months.has(ended.months.to + 1)
}

// A correction of a figure that was flagged.
pub data Amended {
  spot: Spot,
  filing_number: Int,
  was: Int,
  now: Int,
  is_cleared: Bool,
  is_seen: Bool = false,
}

pub data Model {
  ranges: Map<(Item, Int), Span> = Map(),  // by month, where head office has changed them
  own_ranges: Map<Spot, Span> = Map(),
  retired: Set<Item> = Set(),
  last_months: Map<Place, Int> = Map(),
  figures: Map<Spot, Int> = Map(),
  asked: List<Asked> = [],           // oldest first
  filings: List<(Place, Int)> = [],  // the place and month of each, oldest first
  amended: List<Amended> = [],       // oldest first
}

// ## How things stand

pub fn Model.firms_range(self, item: Item, when: Int) -> Span {
  @ranges.get((item, when)) else between(1, 2)
}

pub fn Model.normal(self, spot: Spot) -> Span {
  @own_ranges.get(spot) else @firms_range(spot.item, spot.when)
}

pub fn Model.is_open(self, place: Place, when: Int) -> Bool {
  when <= (@last_months.get(place) else when)
}

// Gives the figures on a return, which are none until it's filed.
pub fn Model.filed(self, place: Place, when: Int) -> List<Spot> {
  Item.all.map(item => Spot { place, when, item }).filter(spot => @figures.has(spot))
}

pub fn Model.standing(self, spot: Spot) -> Standing {
  level = @figures[spot]
  statuses = @asked.filter(it => it.includes(spot, level)).map(it => it.status)
  if @normal(spot).has(level) { return :normal }
  if statuses.has(:accepted) { return :covered }
  if statuses.has(:waiting) { :in_review } else { :needs_reason }
}

pub fn Model.flagged(self) -> List<Spot> {
  @figures.keys().filter(spot => @standing(spot) is :in_review | :needs_reason)
}

// Each branch numbers its own explanations.
pub fn Model.number(self, at: Int) -> Int {
  @asked[..at + 1].count(it => it.place == @asked[at].place)
}

pub fn Model.items_to_file(self, place: Place, when: Int) -> List<Item> {
  filed = @filed(place, when).map(spot => spot.item)
  if filed.is_empty() { Item.all.filter(item => not @retired.has(item)) } else { filed }
}

// Gives a branch's figures, earliest first.
pub fn Model.spots(self, place: Place) -> List<Spot> {
  all_months().flat_map(when => @filed(place, when))
}

pub fn Model.owes_return(self, place: Place, when: Int) -> Bool {
  @is_open(place, when) and @filed(place, when).is_empty()
}

// ## What people are shown
// An explanation is given by its position in `asked`.

pub fn Model.unexplained(self, place: Place) -> List<Spot> {
  @spots(place).filter(spot => @standing(spot) is :needs_reason)
}

pub fn Model.with_status(self, status: Status) -> List<Int> {
  List.filled_by(@asked.size, at => Int(at)).filter(at => @asked[at].status == status)
}

pub fn Model.corrected_after_a_flag(self) -> List<Amended> {
  @amended.filter(it => it.is_cleared and not it.is_seen)
}

// One has just run out if its last return is in, the next isn't, and nothing has taken its place.
pub fn Model.run_out(self, place: Place) -> List<Int> {
  @with_status(:accepted).filter(at => {
    (ended, next) = (@asked[at], @asked[at].months.to + 1)
    is_renewed = @asked.any(it => it.outlasts(ended) and it.levels.contains(ended.levels))
      or @asked[at..].any(it => it.outlasts(ended) and it.levels.meets(ended.levels))

    ended.place == place
      and next <= this_month
      and not @owes_return(place, ended.months.to)
      and @owes_return(place, next)
      and not (is_renewed or @retired.has(ended.item))
  })
}

pub fn Model.odd_figures_in(self, asked: Asked) -> List<Spot> {
  @spots(asked.place)
    .filter(it => asked.includes(it, @figures[it]) and @standing(it) is not :normal)
}

pub fn Model.comparison(self, odd: Spot) -> Comparison {
  others = @figures.keys()
    .filter(it => (it.when, it.item) == (odd.when, odd.item) and it.place != odd.place)
  Comparison {
    filed: others.size,
    same_side: others.count(it => @standing(it) is not :normal and @is_high(it) == @is_high(odd)),
  }
}

fn Model.is_high(self, spot: Spot) -> Bool { @figures[spot] > @normal(spot).to }

pub fn Model.occasion(self, asked: Asked) -> Occasion {
  flagged = @odd_figures_in(asked).first_where(spot => @standing(spot) is :in_review)
  has_lost_a_figure = @amended[asked.since..].any(it => {
    asked.includes(it.spot, it.was) and (it.is_cleared or not asked.includes(it.spot, it.now))
  })

  if flagged is none and has_lost_a_figure { return :figure_corrected }
  when = flagged?.when else asked.months.from
  levels = flagged.map(spot => between(@figures[spot], @figures[spot])) else asked.levels
  current = @asked.filter(it => {
    (it.place, it.item) == (asked.place, asked.item)
      and it.status is :accepted
      and (it.months.has(when) or it.months.has(when - 1))
  })

  // One that's about other amounts only counts if they all are.
  agreed = current.filter(
    it => it.levels.meets(levels) or not current.any(other => other.levels.meets(levels))
  )
  occasion_for(
    flagged is not none,
    agreed.any(it => it.months.has(when)),
    agreed.any(it => it.months.to == when - 1),
  )
}

table occasion_for(has_flag: Bool, is_one_in_force: Bool, has_one_just_ended: Bool) -> Occasion {
  true  | true  | _     => :beyond
  true  | false | true  => :ran_out
  true  | false | false => :fresh
  false | false | false => :in_advance
  false | _     | _     => :new_terms
}

// ## Changes
// Each gives the model as it would then be, or none if the change has to be refused.

// `reasons` has what the manager offers, which is only kept for a figure that needs it.
pub fn Model.file(self, figures: [(Spot, Int)], reasons: [Asked]) -> Model? {
  Spot { place, when, .. } = (try figures.first()).0
  if @filed(place, when).is_empty() and not @is_open(place, when) { return none }

  var next = copy self
  if figures.any(((spot, level)) => @figures.get(spot) != level) {
    next.filings.push((place, when))
  }

  for (spot, level) in figures {
    next.figures[spot] = level
    if @figures.get(spot) is some(was)
        and was != level
        and @standing(spot) is :in_review | :needs_reason {
      next.amended.push(Amended {
        spot,
        filing_number: next.filings.count(it => it.0 == place),
        was,
        now: level,
        is_cleared: next.standing(spot) is :normal | :covered,
      })
    }

    if next.standing(spot) is :needs_reason {
      reason = try reasons.first_where(it => it.includes(spot, level))
      next.asked.push(Asked { ..reason, since: next.amended.size })
    }
  }

  next
}

pub fn Model.explain(self, new: Asked) -> Model? { @ask(Asked { ..new, since: @amended.size }) }

fn Model.ask(self, new: Asked) -> Model? {
  is_repeat = @asked.any(it => {
    (it.place, it.item) == (new.place, new.item)
      and it.status is :accepted | :waiting
      and it.months.contains(new.months)
      and it.levels.contains(new.levels)
  })

  if is_repeat { none } else { Model { ..self, asked: @asked + [new] } }
}

pub fn Model.revise(self, at: Int, new: Asked) -> Model? {
  revision = Asked { ..new, since: @asked[at].since }
  match @asked[at].status {
    :accepted => @explain(new)
    :returned => @ask(revision)
    :waiting => @unless_a_reason_is_lost(try (try @decide(at, :withdrawn)).ask(revision))
    :withdrawn | :no_longer_needed => none
  }
}

pub fn Model.withdraw(self, at: Int) -> Model? {
  @unless_a_reason_is_lost(try @decide(at, :withdrawn))
}

pub fn Model.decide(self, at: Int, status: Status) -> Model? {
  if @asked[at].status is not :waiting { return none }
  var next = copy self
  next.asked[at].status = status
  next
}

pub fn Model.mark_seen(self, at: Int) -> Model? {
  if @amended[at].is_seen { return none }
  var next = copy self
  next.amended[at].is_seen = true
  next
}

pub fn Model.set_firms_range(self, item: Item, first: Int, levels: Span) -> Model {
  var next = copy self
  for when in first..=this_month { next.ranges[(item, when)] = levels }
  @close_needless(next, none)
}

// An item with no levels goes back on the firm's range.
pub fn Model.set_own_ranges(
  self,
  place: Place,
  first: Int,
  last: Int?,
  settings: [(Item, Span?)],
) -> Model {
  var next = copy self
  for (item, levels) in settings {
    for when in first..=(last else this_month) {
      spot = Spot { place, when, item }
      if levels is some(own) {
        next.own_ranges[spot] = own
      } else {
        next.own_ranges.swap_remove(spot)
      }
    }
  }

  @close_needless(next, last)
}

fn Model.close_needless(self, take next: Model, last: Int?) -> Model {
  for at in @with_status(:waiting) {
    asked = @asked[at]
    had_a_flag = @flagged().any(spot => asked.includes(spot, @figures[spot]))
    has_a_flag = next.flagged().any(spot => asked.includes(spot, @figures[spot]))
    runs_past = last is some(end) and asked.months.to > end
    if had_a_flag and not has_a_flag and not runs_past { next.asked[at].status = :no_longer_needed }
  }

  next
}

fn Model.unless_a_reason_is_lost(self, next: Model) -> Model? {
  is_lost = @figures.any((spot, _) => {
    @standing(spot) is :in_review and next.standing(spot) is :needs_reason
  })

  if is_lost { none } else { next }
}
