// What a return's form asks about a flagged figure. The fields' names spell out a Proposal.
import ../../share/amounts { Amount, Range, Unit }
import ../../share/flags { Cover, Figure, Surprise }
import ../../share/months { Month }
import ../../share/terms { max_months }
import ../../src/returns { Prompt }
import ./amount_fields { RangeFields }
import ./form_parts { MonthOptions }

// With no flagged figure, the fields are hidden and aren't sent. They stay in the form, so that
// what's in them outlasts retyping the figure.
pub view ReasonFields(
  name: HtmlName,
  month: Month,
  prompt: Prompt,
  flagged: Figure?,
  covers: [Cover],
) {
  live surprise = flagged?.surprise(covers)
  live agreed = @surprise?.agreed()?.terms
  live last_month = max(month, @agreed?.last_month else month)

  <fieldset
    class="reason-fields"
    aria-label="Explain {prompt.name}"
    hidden={flagged is none}
    disabled={flagged is none}
  >
    if @surprise is some(surprise) { <p>{why_it_is_flagged(surprise, prompt.unit)}</p> }
    <input type="hidden" name="{name}.line_id" value={prompt.line_id}/>
    <input type="hidden" name="{name}.terms.first_month" value="{month}"/>
    <div class="whole-row">
      <label>"Reason" <textarea name="{name}.reason" required></textarea></label>
    </div>
    <RangeFields
      legend="Range to expect"
      name="{name}.terms.range"
      unit={prompt.unit}
      initial={stretched(@agreed?.range, flagged?.amount)}
    />
    <label>
      "Last month that it applies"
      <select name="{name}.terms.last_month" value="{@last_month}">
        <MonthOptions first={month} last={months.plus(month, max_months - 1)}/>
      </select>
    </label>
  </fieldset>
}

fn why_it_is_flagged(surprise: Surprise, unit: Unit) -> Text {
  match surprise {
    :fresh => "This is outside the normal range. Once your explanation is accepted, you won't be asked again while it holds."
    :beyond(agreed) => "This is outside the {unit.show_range(agreed.terms.range)} that was agreed, so it needs a new review."
    :ran_out(agreed) => "Your explanation ran out in {months.long(agreed.terms.last_month)}, so this needs a new review."
  }
}

fn stretched(agreed: Range?, typed: Amount?) -> Range? {
  (range, amount) = (try agreed, try typed)
  Range { low: min(range.low, amount), high: max(range.high, amount) }
}
