// An explanation beside its chart. A reviewer decides on it here.
import ../../src/cases { Case, Occasion }
import ../../src/comparisons { Comparison }
import ../../src/readings { Reading }
import ../../src/summaries { Summary }
import ./chart { Chart }
import ./decision_buttons { DecisionButtons }
import ./labels { Conversation, ForAColleague, explanation_link, normal_text, terms_text }
import ../../share/months

pub table occasion_label(occasion: Occasion) -> Str {
  :fresh            => "Fresh surprise"
  :beyond           => "Beyond what was agreed"
  :ran_out          => "Explanation ran out"
  :new_terms        => "Asks to widen or extend"
  :in_advance       => "Explained in advance"
  :figure_corrected => "Figure corrected"
}

pub view CaseBody(case: Case) {
  summary = case.summary

  <div class="case">
    <div class="stack">
      <Facts case={case}/>
      <Conversation summary={summary}/>
      if case.may_decide { <DecisionButtons summary={summary}/> }
      if case.needs_colleague { <ForAColleague branch_name={summary.branch_name}/> }
    </div>
    <Chart trend={case.trend}/>
  </div>
}

view Facts(case: Case) {
  Summary { terms, unit, .. } = case.summary
  month_count = terms.first_month.months_until(terms.last_month) + 1

  <dl class="facts">
    if not case.readings.is_empty() {
      <dt>"Filed"</dt>
      <dd>
        for i, reading in case.readings key "{reading.figure.month}" {
          <FiledFigure reading={reading} comparison={case.comparisons?.get(i)}/>
        }
      </dd>
    }
    <dt>"Normal"</dt>
    <dd>{normal_throughout(case)}</dd>
    <dt>"Expect"</dt>
    <dd><strong>{unit.show_range(terms.range)}</strong></dd>
    <dt>"For"</dt>
    <dd><strong>{terms.months_text()}</strong>" ({month_count.with_noun("month", "months")})"</dd>
    if case.earlier is some(earlier) {
      <dt>
        if earlier.stage is :returned | :withdrawn { "Revises" } else { "Agreed before" }
      </dt>
      <dd><a href={explanation_link(earlier)}>{terms_text(earlier.terms, unit)}</a></dd>
    }
  </dl>
}

// Head office may change the normal range partway through an explanation's months.
fn normal_throughout(case: Case) -> Text {
  Summary { terms, unit, .. } = case.summary
  points = case.trend.points.filter(point => terms.include_month(point.month))
  normals = points.map(point => normal_text(point.normal, unit, point.is_own_range))
  var text = copy normals[0]
  for i in 1..points.size {
    if normals[i] != normals[i - 1] {
      text.add(", then {normals[i]} from {months.short(points[i].month)}")
    }
  }

  text
}

view FiledFigure(reading: Reading, comparison: Comparison?) {
  Reading { figure, normal, unit, .. } = reading
  (gap, side) = if figure.amount > normal.high {
    (figure.amount - normal.high, "above")
  } else {
    (normal.low - figure.amount, "below")
  }

  <div>
    <strong>{unit.show(figure.amount)}</strong>
    " in {months.short(figure.month)}, {unit.show(gap)} {side} normal"
  </div>
  if comparison is some(others) {
    <small class="comparison">{comparison_text(others, side)}</small>
  }
}

fn comparison_text(others: Comparison, side: Str) -> Text {
  if others.filed == 0 { return "No other branch has this figure yet" }
  "Other branches {side} normal: {others.same_side} of {others.filed}"
}
