// The form for an explanation that's sent apart from a return. It can start from an earlier
// explanation, which it `follows`, or from the `month` of a flagged figure.
import drafts
import editing { Draft }
import router
import widgets/toasts
import ../../share/amounts { Unit }
import ../../share/months { Month }
import ../../share/terms { Terms, max_months }
import ../../src/account
import ../../src/explanations { Proposal }
import ../../src/summaries { Summary }
import ../../src/trends
import ./chart { Chart, Legend }
import ./form_parts { MonthOptions }
import ./labels { Conversation }
import ./layout { Shell }
import ./range_fields { DraftRange }

view ExplainScreen(
  branch_id: Text,
  line_id: Text,
  follows: Int? = none,
  month: Month? = none,
) at "/branches/{branch_id}/lines/{line_id}/explain" in Shell {
  live me = await Server.account.me()
  live history = await Server.trends.history(branch_id, line_id)
  live earlier = @history.explanations.first_where(it => it.number == follows)
  var draft = Draft<Proposal>.blank().preset((edit new) => {
    new.line_id.set(line_id)
    filed = @history.readings.first_where(it => it.figure.month == month)
    (first, last) = suggested_months(@earlier, filed?.figure.month else @me.this_month)
    new.terms.first_month.set(first)
    new.terms.last_month.set(last)
    if @earlier is some(earlier) {
      new.reason.set(earlier.reason.text)
      new.terms.range.set(earlier.terms.range)
    }
  })

  <title>"Explain {@history.trend.line_name}"</title>
  <header>
    <hgroup>
      <h1>"Explain {@history.trend.line_name}"</h1>
      <p>
        "This covers nothing until a reviewer accepts it. Anything already agreed stays as it is."
      </p>
    </hgroup>
  </header>
  <div class="card case">
    <form
      edits={edit @draft}
      key={follows else 0}
      on.submit={
        number = await Server.explanations.send(branch_id, follows, form)
        toasts.show("Your explanation has been sent for review.", kind: :success)
        router.push("/branches/{branch_id}/explanations/{number}")
      }
    >
      <div>
        <label>"Reason" <textarea value={edit @draft.reason} required autofocus></textarea></label>
      </div>
      <TermsFields
        terms={edit @draft.terms}
        unit={@history.trend.unit}
        this_month={@me.this_month}
      />
      <drafts.Autosave name="explanation after {follows else 0}"/>
      <footer>
        <button class="primary">"Send for review"</button>
        <button
          type="button"
          on.click={
            form.reset()
            router.push("/branches/{branch_id}/lines/{line_id}")
          }
        >
          "Cancel"
        </button>
      </footer>
    </form>
    <div class="stack">
      <Chart trend={@history.trend} proposed={@draft.terms.value()}/>
      <Legend/>
      if @earlier is some(earlier) { <Conversation summary={earlier}/> }
    </div>
  </div>
}

// An explanation that has run out is picked up where it left off.
fn suggested_months(earlier: Summary?, otherwise: Month) -> (Month, Month) {
  Summary { terms, stage, .. } = earlier else return (otherwise, otherwise)
  next = months.plus(terms.last_month, 1)
  if stage is :run_out { (next, next) } else { (terms.first_month, terms.last_month) }
}

view TermsFields(edit terms: Draft<Terms>, unit: Unit, this_month: Month) {
  live first = @terms.first_month.value() else this_month

  // Only the months that can follow the first are offered as the last.
  fn keep_last_month_in_reach() {
    start = @terms.first_month.value() else return
    last = max(start, @terms.last_month.value() else start)
    @terms.last_month.set(min(last, months.plus(start, max_months - 1)))
  }

  <DraftRange caption={:legend("Range to expect")} unit={unit} range={edit @terms.range}/>
  <div class="range-fields">
    <label>
      "First month"
      <select value={edit @terms.first_month} on.change={keep_last_month_in_reach()}>
        <MonthOptions
          first={min(@first, months.plus(this_month, -24))}
          last={max(@first, months.plus(this_month, 12))}
        />
      </select>
    </label>
    <label>
      "Last month"
      <select value={edit @terms.last_month}>
        <MonthOptions first={@first} last={months.plus(@first, max_months - 1)}/>
      </select>
    </label>
  </div>
}
