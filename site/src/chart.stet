// Draws a line's figures over a band for the normal range, and a box for each explanation. So a
// figure is flagged when its dot is in neither the band nor a green box. The band is gray for the
// firm's range, and blue for the branch's own.
import ../../share/amounts { Number, Unit }
import ../../share/months { Month }
import ../../share/terms { Status, Terms }
import ../../src/trends { Mark, Point, Trend }
import ./chart_scale { Area, Scale }
import ./labels { normal_text, terms_text }

// `proposed` is what a manager is typing.
pub view Chart(trend: Trend, proposed: Terms? = none, is_small: Bool = false) {
  first = trend.points.first() else return
  scale = Scale.fitting(first.month, trend.points.size, amounts_in(trend, proposed))

  <div class="chart" class.compact={is_small}>
    if trend.points.any(point => point.is_own_range) {
      <p class="legend"><span class="swatch band own"></span>"The branch's own range"</p>
    }
    <svg role="img" aria-label="{trend.line_name} by month">
      <Grid scale={scale} unit={trend.unit}/>
      for point in trend.points key "{point.month}" {
        <Band scale={scale} point={point} unit={trend.unit}/>
        <MonthLabel scale={scale} month={point.month}/>
      }
      for cover in trend.covers {
        <TermsBox scale={scale} terms={cover.terms} status={cover.status} unit={trend.unit}/>
      }
      if proposed is some(terms) {
        <TermsBox scale={scale} terms={terms} status={:waiting} unit={trend.unit}/>
      }
      for i in 1..trend.points.size {
        <Segment scale={scale} start={trend.points[i - 1]} end={trend.points[i]}/>
      }
      for point in trend.points key "{point.month}" {
        if point.mark is some(mark) {
          <Dot scale={scale} month={point.month} mark={mark} unit={trend.unit}/>
        }
      }
    </svg>
  </div>
}

fn amounts_in(trend: Trend, proposed: Terms?) -> List<Number> {
  var ranges = trend.points.map(it => it.normal) + trend.covers.map(it => it.terms.range)
  if proposed is some(terms) { ranges.push(terms.range) }

  var amounts = List<Number>()
  for range in ranges {
    amounts.push(range.low)
    amounts.push(range.high)
  }

  for mark in trend.points.filter_map(point => point.mark) { amounts.push(mark.amount) }
  amounts
}

view Grid(scale: Scale, unit: Unit) {
  for i, tick in scale.ticks() key i {
    <line class="rule" x1="0" x2="100%" y1="{scale.y(tick)}%" y2="{scale.y(tick)}%"/>
    <text class="tick" x="-8" y="{scale.y(tick)}%">{unit.show(tick)}</text>
  }
}

// The style sheet hides the minor labels where there's no room for them.
view MonthLabel(scale: Scale, month: Month) {
  <g class="month" class.minor={month.month % 3 != 1} class.crowded={scale.month_count > 14}>
    <text x="{scale.x(month)}%" y="100%" dy="18">{months.abbreviation(month)}</text>
    if month.month == 1 {
      <text x="{scale.x(month)}%" y="100%" dy="31">"{month.year}"</text>
    }
  </g>
}

view Band(scale: Scale, point: Point, unit: Unit) {
  tip = "{months.short(point.month)}: {normal_text(point.normal, unit, point.is_own_range)}"

  <Rectangle
    class={if point.is_own_range { "band own" } else { "band" }}
    area={scale.area(point.normal, point.month, point.month)}
    data-tip={if point.is_own_range { tip }}
  />
}

view TermsBox(scale: Scale, terms: Terms, status: Status, unit: Unit) {
  area = scale.area(terms.range, terms.first_month, terms.last_month)

  <Rectangle class="cover is-{status.name}" area={area} data-tip={terms_text(terms, unit)}/>
}

view Rectangle(area: Area, ...rect) {
  <rect x="{area.x}%" y="{area.y}%" width="{area.width}%" height="{area.height}%" .../>
}

view Segment(scale: Scale, start: Point, end: Point) {
  if start.mark is some(from_mark) and end.mark is some(to_mark) {
    <line
      class="trace"
      x1="{scale.x(start.month)}%"
      y1="{scale.y(from_mark.amount)}%"
      x2="{scale.x(end.month)}%"
      y2="{scale.y(to_mark.amount)}%"
    />
  }
}

view Dot(scale: Scale, month: Month, mark: Mark, unit: Unit) {
  <circle
    class="dot is-{mark.standing.name}"
    cx="{scale.x(month)}%"
    cy="{scale.y(mark.amount)}%"
    r={if mark.standing.is_flagged() { 6 } else { 4 }}
    data-tip="{months.short(month)}: {unit.show(mark.amount)}. {mark.standing.label}"
  />
}

pub view Legend() {
  <ul class="bare legend">
    <li><span class="swatch band"></span>"Normal range"</li>
    <li><span class="swatch is-accepted"></span>"Accepted explanation"</li>
    <li><span class="swatch is-waiting"></span>"Waiting for review"</li>
    <li>
      <span class="swatch round is-in_review"></span>
      <span class="swatch round is-needs_reason"></span>
      "Flagged figure"
    </li>
  </ul>
}
