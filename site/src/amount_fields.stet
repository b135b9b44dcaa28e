// Fields for amounts. A plain field would refuse £700, and would fill in 24,000 as 24000.00.
import browser { navigator }
import editing { Draft }
import ../../share/amounts { Amount, Range, Unit }

var may_have_decimal_comma = false

task read_language {
  @may_have_decimal_comma = not navigator.language.starts_with("en")
}

// This is for a form that edits a draft.
pub view AmountField(unit: Unit, edit amount: Draft<Amount?>, ...input) {
  var typed = ""
  live text = if @amount.text() == @typed {
    @typed
  } else if @amount.value() is some(filled_in) and @amount.text() == "{filled_in}" {
    unit.for_field(filled_in)
  } else {
    Text(@amount.text())
  }

  fn enter(entry: Str) {
    @typed = entry
    if plain(entry, unit, @may_have_decimal_comma) is some(number) {
      editing.enter(edit @amount, number, shown: entry)
    } else {
      editing.enter_invalid(edit @amount, entry)
    }
  }

  <AmountInput
    unit={unit}
    value={@text}
    required
    form-part={edit @amount}
    on.input={enter(value)}
    ...
  />
}

// This is for a form of named fields. The name is on a hidden one, since the page wouldn't bring
// back what's typed in a field that had a `form-value`. The fieldset places its message. The caller
// keeps what's typed, and `initial` shows until there's some.
pub view NamedAmount(
  label: Str,
  unit: Unit,
  name: HtmlName?,
  initial: Amount?,
  typed: Text?,
  ...input,
) {
  live text = typed else initial.map(it => unit.for_field(it)) else ""

  <fieldset name={name} role="none">
    <label>
      {label} <AmountInput unit={unit} aria-required="true" value={@text} .../>
    </label>
    <input
      type="hidden"
      name={name}
      value={plain(@text, unit, @may_have_decimal_comma) else "not a number"}
    />
  </fieldset>
}

// Gives an entry as a program would write it, or none if it's neither blank nor a number.
fn plain(entry: Str, unit: Unit, has_decimal_comma: Bool) -> Text? {
  if entry.is_blank() { "" } else { "{try unit.read(entry, has_decimal_comma)}" }
}

// It has no `inputmode`, since some phones' number pads have no minus sign.
view AmountInput(unit: Unit, ...input) {
  <span class="input amount">
    if not unit.prefix.is_empty() { <span aria-hidden="true">{unit.prefix}</span> }
    <input autocomplete="off" .../>
    if not unit.suffix.is_empty() { <span aria-hidden="true">{unit.suffix}</span> }
  </span>
}

pub view RangeFields(legend: Str, name: HtmlName, unit: Unit, initial: Range? = none) {
  var low: Text? = none
  var high: Text? = none

  <fieldset name={name} class="range-fields">
    <legend>{legend}</legend>
    <NamedAmount
      label="Lowest"
      unit={unit}
      name="{name}.low"
      initial={initial?.low}
      typed={@low}
      on.input={@low = value}
    />
    <NamedAmount
      label="Highest"
      unit={unit}
      name="{name}.high"
      initial={initial?.high}
      typed={@high}
      on.input={@high = value}
    />
  </fieldset>
}
