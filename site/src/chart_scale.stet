// Where things go on a chart. Positions are percentages of its width and height, from its top left,
// so a chart can be any size.
import ../../share/amounts { Number, Range }
import ../../share/months { Month }

pub data Scale { first_month: Month, month_count: Int, bottom: Number, top: Number, step: Number }
pub data Area { x: F64, y: F64, width: F64, height: F64 }

// Fits the amounts between round numbers.
pub fn Scale.fitting(first_month: Month, month_count: Int, amounts: [Number]) -> Scale {
  (least, most) = ((amounts.min() else 0).units, (amounts.max() else 0).units)
  step = round_step((most - least).ceil_div(4))
  bottom = least.floor_div(step) * step
  top = max(most.ceil_div(step) * step, bottom + step)
  Scale {
    first_month,
    month_count,
    bottom: Number.units(bottom),
    top: Number.units(top),
    step: Number.units(step),
  }
}

// Returns the first of 1, 2, 5, 10, 20, 50 and so on that's large enough.
fn round_step(at_least: Int) -> Int {
  var power = 1
  while power * 5 < at_least { power *= 10 }
  if power >= at_least { power } else if power * 2 >= at_least { power * 2 } else { power * 5 }
}

pub fn Scale.ticks(self) -> List<Number> {
  List.filled_by((@top - @bottom).units / @step.units + 1, i => @bottom + @step * i)
}

// Gives the middle of a month's column.
pub fn Scale.x(self, month: Month) -> F64 { @across(F64(@first_month.months_until(month)) + 0.5) }

pub fn Scale.y(self, amount: Number) -> F64 { 100.0 * F64(@top - amount) / F64(@top - @bottom) }

// Gives a range's box over some months, cut off at the chart's sides.
pub fn Scale.area(self, range: Range, first: Month, last: Month) -> Area {
  left = @across(F64(@first_month.months_until(first).clamp(0, @month_count)))
  right = @across(F64((@first_month.months_until(last) + 1).clamp(0, @month_count)))

  // A range of a single amount still has to be seen.
  height = max(0.5, @y(range.low) - @y(range.high))
  Area { x: left, y: @y(range.high), width: right - left, height }
}

fn Scale.across(self, columns: F64) -> F64 { 100.0 * columns / F64(@month_count) }
