// A range's two fields, for each of the two kinds of amount that amount_fields.stet explains.
import editing { Draft }
import ../../share/amounts { Amount, Range, Unit }
import ./amount_fields { AmountField, NamedAmount }

// A range in one row of a list has no room for a legend or labels, and goes by the row's name.
pub type Caption = legend(Text) | row(Text)

pub view DraftRange(caption: Caption, unit: Unit, edit range: Draft<Range>) {
  <fieldset class="range-fields" form-part={edit @range}>
    if caption is :legend(legend) { <legend>{legend}</legend> }
    <DraftEnd label="Lowest" caption={caption} unit={unit} amount={edit @range.low}/>
    <DraftEnd label="Highest" caption={caption} unit={unit} amount={edit @range.high}/>
  </fieldset>
}

view DraftEnd(label: Str, caption: Caption, unit: Unit, edit amount: Draft<Amount?>) {
  <div>
    if caption is :row(row) {
      <AmountField
        unit={unit}
        aria-label="{label} for {row}"
        placeholder={label}
        amount={edit @amount}
      />
    } else {
      <label>{label} <AmountField unit={unit} amount={edit @amount}/></label>
    }
  </div>
}

// The caller keeps what's typed at each end, and `suggested` shows until there's some.
pub view NamedRange(
  legend: Str,
  unit: Unit,
  name: HtmlName?,
  suggested: Range?,
  edit low: Draft<Text?>,
  edit high: Draft<Text?>,
) {
  fn named(end: Literal) -> HtmlName? {
    if name is some(whole) { "{whole}.{end}" } else { none }
  }

  <fieldset name={name} class="range-fields">
    <legend>{legend}</legend>
    <NamedAmount
      label="Lowest"
      unit={unit}
      name={named("low")}
      suggested={suggested?.low}
      typed={edit @low}
    />
    <NamedAmount
      label="Highest"
      unit={unit}
      name={named("high")}
      suggested={suggested?.high}
      typed={edit @high}
    />
  </fieldset>
}
