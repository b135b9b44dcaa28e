// Compares the running server with a plain model of the brief. This covers what the proof of
// `flags.judge` doesn't: finding the right figure, normal range and explanations to give it.
import server/scenarios
import ../share/amounts { Number, Range, range }
import ../share/months { month }
import ./explanations
import ./firm { Firm, new_firm, proposal }
import ./main { play }
import ./returns
import ./review

// The world is tiny, so that random steps often meet.
type Place = leeds | york
type When = november | december | january
type Level = Int where 0 <= it <= 3

type Step =
  | file(Place, When, Level)
  | explain(Place, When, When, Level, Level)
  | decide(Place, is_accepted: Bool)
  | set_normal(When, Level)

data Asked {
  place: Place,
  number: Int,
  first: Int,
  last: Int,
  low: Int,
  high: Int,
  is_accepted: Bool? = none,
}

data Model {
  highest_normal: List<Int> = [1, 1, 1],  // by month
  refunds: Map<(Place, When), Int> = Map(),
  asked: List<Asked> = [],
}

fn Model.has(self, is_accepted: Bool?, place: Place, when: When, level: Int) -> Bool {
  @asked.any(it => {
    it.is_accepted == is_accepted
      and it.place == place
      and it.first <= Int(when) <= it.last
      and it.low <= level <= it.high
  })
}

fn Model.standing(self, place: Place, when: When, level: Int) -> Standing {
  if level <= @highest_normal[Int(when)] { return :normal }
  if @has(true, place, when, level) { return :covered }
  if @has(none, place, when, level) { :in_review } else { :needs_reason }
}

fn Model.ask(edit self, place: Place, first: Int, last: Int, low: Int, high: Int) {
  number = @asked.count(it => it.place == place) + 1
  @asked.push(Asked { place, number, first, last, low, high })
}

const month_texts: List<Text> = ["2026-11", "2026-12", "2027-01"]

fn pounds(low: Int, high: Int) -> Range { range(Number(500 * low), Number(500 * high)) }

fn id_of(firm: Firm, place: Place) -> Text {
  if place is :leeds { firm.leeds } else { firm.york }
}

fn file(edit model: Model, firm: Firm, place: Place, when: When, level: Int) {
  (text, exactly) = (month_texts[Int(when)], pounds(level, level))
  reasons: List<explanations.Proposal> = [proposal(firm.refunds, exactly, text, text)]
  if place is :leeds {
    firm.file(text, 20_000, exactly.low, reasons)
  } else {
    firm.file_york(text, 20_000, exactly.low, reasons)
  }

  model.refunds[(place, when)] = level
  if model.standing(place, when, level) is :needs_reason {
    model.ask(place, Int(when), Int(when), level, level)
  }
}

fn explain(
  edit model: Model,
  firm: Firm,
  place: Place,
  first: Int,
  last: Int,
  low: Int,
  high: Int,
) {
  manager = if place is :leeds { firm.ann } else { firm.bo }
  asked = proposal(firm.refunds, pounds(low, high), month_texts[first], month_texts[last])
  reply = manager.post_call(Server.explanations.send(id_of(firm, place), none, asked))
  is_repeat = model.asked.any(it => {
    it.place == place
      and it.is_accepted != false
      and it.first <= first
      and last <= it.last
      and it.low <= low
      and high <= it.high
  })

  expect reply.status() == if is_repeat { 400 } else { 200 }
  if not is_repeat { model.ask(place, first, last, low, high) }
}

fn decide(edit model: Model, firm: Firm, place: Place, is_accepted: Bool) {
  oldest = model.asked.find_where(it => it.place == place and it.is_accepted is none) else return
  (branch_id, number) = (id_of(firm, place), model.asked[oldest].number)
  model.asked[oldest].is_accepted = is_accepted
  if is_accepted {
    firm.rae.send(Server.review.accept(branch_id, number))
  } else {
    firm.rae.send(Server.review.send_back(branch_id, number, "No"))
  }
}

fn set_normal(edit model: Model, firm: Firm, when: When, level: Int) {
  refunds = calls.Seen.of(firm.office.send(Server.lines.list())[1])
  firm.office.send(
    Server.lines.change_range(refunds, month(month_texts[Int(when)]), pounds(0, level))
  )
  for later in Int(when)..3 { model.highest_normal[later] = level }
}

test "whatever people do, each figure stands as the model says" (steps: List<Step>) with scenarios {
  set_time_limit(5m)
  play(() => {
    firm = new_firm()
    var model = Model {}
    for step in steps {
      match step {
        :file(place, when, level) => file(edit model, firm, place, when, level)
        :explain(place, a, b, x, y) => explain(
          edit model,
          firm,
          place,
          min(Int(a), Int(b)),
          max(Int(a), Int(b)),
          min(x, y),
          max(x, y),
        )
        :decide(place, is_accepted) => decide(edit model, firm, place, is_accepted)
        :set_normal(when, level) => set_normal(edit model, firm, when, level)
      }

      for (place, when), level in model.refunds {
        shown =
          firm.rae.send(Server.returns.show(id_of(firm, place), month(month_texts[Int(when)])))
        expect shown.readings.map(it => it.standing)
          == [:normal, model.standing(place, when, level)]
      }
    }
  })
}
