// The form for a month's return. It asks for a reason as soon as a figure needs one.
import editing { Draft }
import router
import widgets/toasts
import ../../share/amounts { Amount, Range, Unit }
import ../../share/flags { Cover, Figure, Surprise }
import ../../share/months { Month }
import ../../share/terms { max_months }
import ../../src/filing
import ../../src/returns { Prompt }
import ./form_parts { AmountInput, MonthOptions, RangeFields }
import ./labels { StandingBadge, terms_text }
import ./layout { Shell }

view FilingScreen(
  branch_id: Text,
  month: Month,
) at "/branches/{branch_id}/returns/{month}/file" in Shell {
  live blank = await Server.returns.form_for(branch_id, month)
  live verb = if @blank.is_filed { "Correct" } else { "File" }
  var draft = Draft.of(@blank.sheet)

  <title>"{@verb} {months.long(month)}"</title>
  <header>
    <hgroup>
      <h1>"{@verb} the {months.long(month)} return"</h1>
      <p>
        "{@blank.branch_name}. "
        if @blank.is_filed {
          "Reviewers will still see what was filed before."
        } else {
          "You only need to explain a figure that isn't normal or already covered."
        }
      </p>
    </hgroup>
  </header>
  <form
    class="sheet"
    edits={edit @draft}
    key="{branch_id} {month}"
    on.submit={
      await Server.filing.file(branch_id, month, form)
      toasts.show("The {months.long(month)} return is in.", kind: :success)
      router.push("/branches/{branch_id}/returns/{month}")
    }
  >
    <div>
      for i, row in @draft.rows {
        prompt = @blank.prompts.first_where(it => it.line_id == row.line_id.value()) else continue
        <SheetLine
          branch_id={branch_id}
          month={month}
          position={i}
          prompt={prompt}
          covers={@blank.covers}
          amount={edit @draft.rows[i].amount}
        />
      }
    </div>
    <footer>
      <button class="primary">"{@verb} return"</button>
      <button type="button" on.click={router.push("/")}>"Cancel"</button>
    </footer>
  </form>
}

view SheetLine(
  branch_id: Str,
  month: Month,
  position: Int,
  prompt: Prompt,
  covers: [Cover],
  edit amount: Draft<Amount?>,
) {
  // The figure is judged once the typing pauses, or the first digit of 20,000 would be flagged.
  var settled: Amount? = @amount.value()
  live figure = @settled.map(it => Figure { branch_id, line_id: prompt.line_id, month, amount: it })
  live standing = @figure.map(it => flags.judge(it, prompt.normal, covers))
  live in_force = covers.filter(cover => {
    cover.line_id == prompt.line_id
      and cover.status is :accepted
      and cover.terms.include_month(month)
  })

  task settle {
    restart on @amount.value()

    await sleep(600ms)
    @settled = @amount.value()
  }

  <div class="sheet-line">
    <div>
      <strong>{prompt.name}</strong>
      <small>
        "Normal: {prompt.unit.show_range(prompt.normal)}"
        if prompt.month_before is some(earlier) { " · Month before: {prompt.unit.show(earlier)}" }
      </small>
      for cover in @in_force {
        <small class="agreed">"Agreed: {terms_text(cover.terms, prompt.unit)}"</small>
      }
    </div>
    <div>
      <AmountInput
        unit={prompt.unit}
        aria-label={prompt.name}
        value={edit @amount}
        on.change={@settled = @amount.value()}
      />
    </div>
    <div role="status">
      if @standing is some(standing) { <StandingBadge standing={standing}/> }
    </div>
    if @figure is some(figure) and @standing == :needs_reason {
      <ReasonFields
        name="proposals[{position}]"
        figure={figure}
        prompt={prompt}
        surprise={flags.surprise(figure.line_id, figure.month, covers)}
      />
    }
  </div>
}

view ReasonFields(name: HtmlName, figure: Figure, prompt: Prompt, surprise: Surprise) {
  live agreed = surprise.agreed()?.terms
  live last_month = max(figure.month, @agreed?.last_month else figure.month)

  <div class="reason-fields" role="group" aria-label="Explain {prompt.name}">
    <p>{why_it_is_flagged(surprise, prompt.unit)}</p>
    <input type="hidden" name="{name}.line_id" value={figure.line_id}/>
    <input type="hidden" name="{name}.terms.first_month" value="{figure.month}"/>
    <div class="whole-row">
      <label>"Reason" <textarea name="{name}.reason" required></textarea></label>
    </div>
    <RangeFields
      legend="Range to expect"
      name="{name}.terms.range"
      unit={prompt.unit}
      initial={@agreed.map(it => stretched(it.range, figure.amount))}
    />
    <label>
      "Last month that it applies"
      <select name="{name}.terms.last_month" value="{@last_month}">
        <MonthOptions first={figure.month} last={months.plus(figure.month, max_months - 1)}/>
      </select>
    </label>
  </div>
}

fn why_it_is_flagged(surprise: Surprise, unit: Unit) -> Text {
  match surprise {
    :fresh => "This is outside the normal range. Once your explanation is accepted, you won't be asked again while it holds."
    :beyond(agreed) => "This is outside the {unit.show_range(agreed.terms.range)} that was agreed, so it needs a new review."
    :ran_out(agreed) => "Your explanation ran out in {months.long(agreed.terms.last_month)}, so this needs a new review."
  }
}

fn stretched(range: Range, amount: Amount) -> Range {
  Range { low: min(range.low, amount), high: max(range.high, amount) }
}
