// What a return's form asks about a flagged figure. The fields' names spell out a Proposal.
import ../../share/amounts { Amount, Range, Unit }
import ../../share/flags { Figure, Surprise }
import ../../share/months
import ../../share/terms { max_months }
import ../../src/returns { Prompt }
import ./form_parts { MonthOptions, RangeFields }

pub view ReasonFields(
  name: HtmlName,
  edit reason: Text,
  figure: Figure,
  prompt: Prompt,
  surprise: Surprise,
) {
  live agreed = surprise.agreed()?.terms
  live last_month = max(figure.month, @agreed?.last_month else figure.month)

  <div class="reason-fields" role="group" aria-label="Explain {prompt.name}">
    <p>{why_it_is_flagged(surprise, prompt.unit)}</p>
    <input type="hidden" name="{name}.line_id" value={figure.line_id}/>
    <input type="hidden" name="{name}.terms.first_month" value="{figure.month}"/>
    <div class="whole-row">
      <label>
        "Reason" <textarea name="{name}.reason" value={edit @reason} required></textarea>
      </label>
    </div>
    <RangeFields
      legend="Range to expect"
      name="{name}.terms.range"
      unit={prompt.unit}
      initial={@agreed.map(it => stretched(it.range, figure.amount))}
    />
    <label>
      "Last month that it applies"
      <select name="{name}.terms.last_month" value="{@last_month}">
        <MonthOptions first={figure.month} last={months.plus(figure.month, max_months - 1)}/>
      </select>
    </label>
  </div>
}

fn why_it_is_flagged(surprise: Surprise, unit: Unit) -> Text {
  match surprise {
    :fresh => "This is outside the normal range. Once your explanation is accepted, you won't be asked again while it holds."
    :beyond(agreed) => "This is outside the {unit.show_range(agreed.terms.range)} that was agreed, so it needs a new review."
    :ran_out(agreed) => "Your explanation ran out in {months.long(agreed.terms.last_month)}, so this needs a new review."
  }
}

fn stretched(range: Range, amount: Amount) -> Range {
  Range { low: min(range.low, amount), high: max(range.high, amount) }
}
