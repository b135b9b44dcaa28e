// What a return's form asks about a flagged figure.
//
// Each answer is in two places, which have different jobs. The form's draft has it as it was typed,
// however unfinished, so that it's kept and discarded with the figures. A hidden named field has
// what's sent, as part of a Proposal, and that's the suggested term until another is typed.
import editing { Draft }
import ../../share/amounts { Amount, Range, Unit }
import ../../share/flags { Cover, Figure, Surprise }
import ../../share/months { Month }
import ../../share/terms { max_months }
import ../../src/filing { UnsentReason }
import ../../src/returns { Prompt }
import ./form_parts { MonthOptions }
import ./range_fields { NamedRange }

// While the figure needs no reason, these are hidden and have no names, so nothing is sent. They're
// still drawn and enabled, or the page wouldn't bring back a draft that has something in them.
pub view ReasonFields(
  name: HtmlName,
  month: Month,
  prompt: Prompt,
  flagged: Figure?,
  covers: [Cover],
  edit unsent: Draft<UnsentReason>,
) {
  live surprise = flagged?.surprise(covers)
  live agreed = @surprise?.agreed()?.terms
  live range = stretched(@agreed?.range, flagged?.amount)
  live last_month = @unsent.last_month.value() else max(month, @agreed?.last_month else month)

  fn named(part: Literal) -> HtmlName? {
    if flagged is none { none } else { "{name}.{part}" }
  }

  <fieldset class="reason-fields" aria-label="Explain {prompt.name}" hidden={flagged is none}>
    if @surprise is some(surprise) { <p>{why_it_is_flagged(surprise, prompt.unit)}</p> }
    <input type="hidden" name={named("line_id")} value={prompt.line_id}/>
    <input type="hidden" name={named("terms.first_month")} value="{month}"/>
    <input type="hidden" name={named("terms.last_month")} value="{@last_month}"/>
    <fieldset name={named("reason")} class="whole-row" role="none">
      <label>
        "Reason" <textarea value={edit @unsent.reason} aria-required="true"></textarea>
      </label>
      <input type="hidden" name={named("reason")} value={@unsent.reason.text()}/>
    </fieldset>
    <NamedRange
      legend="Range to expect"
      unit={prompt.unit}
      name={named("terms.range")}
      suggested={@range}
      low={edit @unsent.low}
      high={edit @unsent.high}
    />
    <label>
      "Last month that it applies"
      <select
        value={@last_month}
        form-part={edit @unsent.last_month}
        on.change={@unsent.last_month.set(value)}
      >
        <MonthOptions first={month} last={months.plus(month, max_months - 1)}/>
      </select>
    </label>
  </fieldset>
}

fn why_it_is_flagged(surprise: Surprise, unit: Unit) -> Text {
  match surprise {
    :fresh => "This is outside the normal range. Once your explanation is accepted, you won't be asked again while it holds."
    :beyond(agreed) => "This is outside the {unit.show_range(agreed.terms.range)} that was agreed, so it needs a new review."
    :ran_out(agreed) => "Your explanation ran out in {months.long(agreed.terms.last_month)}, so this needs a new review."
  }
}

fn stretched(agreed: Range?, typed: Amount?) -> Range? {
  (range, amount) = (try agreed, try typed)
  Range { low: min(range.low, amount), high: max(range.high, amount) }
}
