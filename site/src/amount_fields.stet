// Fields for amounts. Stet's own would refuse £700, and would fill in 24,000 as 24000.00.
//
// There are two kinds, because a Stet form reads what it sends from one of two places.
// - An AmountField is part of the form's draft, and the form sends the draft. Use this if you can.
// - A NamedAmount is read by its name. That's for a form that sends no draft, or for an amount
//   that's sent beside it, as the range in a return's reason is.
import browser { navigator }
import editing { Draft }
import ../../share/amounts { Amount, Unit }

var may_have_decimal_comma = false

task read_language {
  @may_have_decimal_comma = not navigator.language.starts_with("en")
}

pub view AmountField(unit: Unit, edit amount: Draft<Amount?>, ...input) {
  var typed = ""
  live text = if @amount.text() == @typed {
    @typed
  } else if @amount.value() is some(filled_in) and @amount.text() == "{filled_in}" {
    unit.for_field(filled_in)
  } else {
    Text(@amount.text())
  }

  fn enter(entry: Str) {
    @typed = entry
    if plain(entry, unit, @may_have_decimal_comma) is some(number) {
      editing.enter(edit @amount, number, shown: entry)
    } else {
      editing.enter_invalid(edit @amount, entry)
    }
  }

  <AmountInput
    unit={unit}
    value={@text}
    required
    form-part={edit @amount}
    on.input={enter(value)}
    ...
  />
}

// The field that shows has the amount as it was typed, so that the page can bring that back. The
// hidden one has it as a plain number, and is the one that's sent. With no name, nothing is.
pub view NamedAmount(
  label: Str,
  unit: Unit,
  name: HtmlName?,
  suggested: Amount?,
  edit typed: Draft<Text?>,
) {
  live text = @typed.value() else suggested.map(it => unit.for_field(it)) else ""

  // A message about the hidden field is shown in the fieldset that shares its name.
  <fieldset name={name} role="none">
    <label>
      {label}
      <AmountInput
        unit={unit}
        aria-required="true"
        value={@text}
        form-part={edit @typed}
        on.input={@typed.set(value)}
      />
    </label>
    <input
      type="hidden"
      name={name}
      value={plain(@text, unit, @may_have_decimal_comma) else "not a number"}
    />
  </fieldset>
}

// Gives an entry as a program would write it, or none if it's neither blank nor a number.
fn plain(entry: Str, unit: Unit, has_decimal_comma: Bool) -> Text? {
  if entry.is_blank() { "" } else { "{try unit.read(entry, has_decimal_comma)}" }
}

// It has no `inputmode`, since some phones' number pads have no minus sign.
view AmountInput(unit: Unit, ...input) {
  <span class="input amount">
    if not unit.prefix.is_empty() { <span aria-hidden="true">{unit.prefix}</span> }
    <input autocomplete="off" .../>
    if not unit.suffix.is_empty() { <span aria-hidden="true">{unit.suffix}</span> }
  </span>
}
