// The form for a month's return. It asks for a reason as soon as a figure needs one.
import drafts
import editing { Draft }
import router
import widgets/toasts
import ../../share/amounts { Amount }
import ../../share/flags { Cover, Figure }
import ../../share/months { Month }
import ../../src/filing { UnsentReason }
import ../../src/returns { Prompt }
import ./amount_fields { AmountField }
import ./labels { StandingBadge, normal_text, terms_text }
import ./layout { Shell }
import ./reason_fields { ReasonFields }

view FilingScreen(
  branch_id: Text,
  month: Month,
) at "/branches/{branch_id}/returns/{month}/file" in Shell {
  live wanted = await Server.returns.form_for(branch_id, month)
  live verb = if @wanted.is_filed { "Correct" } else { "File" }
  var draft = Draft.of(@wanted.sheet)
  live line_ids = @wanted.prompts.map(it => it.line_id)

  // A draft keeps a row that was typed in after its line has gone. With no field, nobody could
  // mend it or remove it, and it would stop the return from being filed.
  task drop_retired_lines {
    run while @draft.rows.any(row => not @line_ids.has(row.line_id.text()))

    @draft.rows.retain(row => @line_ids.has(row.line_id.text()))
  }

  <title>"{@verb} {months.long(month)}"</title>
  <header>
    <hgroup>
      <h1>"{@verb} the {months.long(month)} return"</h1>
      <p>
        "{@wanted.branch_name}. "
        if @wanted.is_filed {
          "Reviewers will still see what was filed before."
        } else {
          "You only need to explain a figure that isn't normal or already covered."
        }
      </p>
    </hgroup>
  </header>
  <form
    class="sheet"
    edits={edit @draft}
    key="{branch_id} {month}"
    on.submit={
      await Server.filing.file(branch_id, month, form)
      toasts.show("The {months.long(month)} return is in.", kind: :success)
      router.push("/branches/{branch_id}/returns/{month}")
    }
  >
    <div>
      for i, row in @draft.rows {
        prompt = @wanted.prompts.first_where(it => it.line_id == row.line_id.value()) else continue
        <SheetLine
          branch_id={branch_id}
          month={month}
          position={i}
          prompt={prompt}
          covers={@wanted.covers}
          amount={edit @draft.rows[i].amount}
          unsent={edit @draft.rows[i].unsent}
        />
      }
    </div>
    <drafts.Autosave name="return"/>
    <footer>
      <button class="primary">"{@verb} return"</button>
      <button
        type="button"
        on.click={
          form.reset()
          router.push("/")
        }
      >
        "Cancel"
      </button>
    </footer>
  </form>
}

view SheetLine(
  branch_id: Str,
  month: Month,
  position: Int,
  prompt: Prompt,
  covers: [Cover],
  edit amount: Draft<Amount?>,
  edit unsent: Draft<UnsentReason>,
) {
  // The figure is judged once the typing pauses, or the first digit of 20,000 would be flagged.
  // One that a draft brings back is judged at once, so that its reason comes with it.
  var settled: Amount? = @amount.value()
  var is_typing = false
  live figure = @settled.map(it => Figure { branch_id, line_id: prompt.line_id, month, amount: it })
  live standing = @figure.map(it => flags.judge(it, prompt.normal, covers))
  live in_force = covers.filter(cover => {
    cover.line_id == prompt.line_id
      and cover.status is :accepted
      and cover.terms.include_month(month)
  })

  task settle {
    restart on @amount.value()

    if @is_typing { await sleep(600ms) }
    (@settled, @is_typing) = (@amount.value(), false)
  }

  <div class="sheet-line">
    <div>
      <strong>{prompt.name}</strong>
      <small>
        "Normal: {normal_text(prompt.normal, prompt.unit, prompt.is_own_range)}"
        if prompt.month_before is some(earlier) { " · Month before: {prompt.unit.show(earlier)}" }
      </small>
      for cover in @in_force {
        <small class="agreed">"Agreed: {terms_text(cover.terms, prompt.unit)}"</small>
      }
    </div>
    <div>
      <AmountField
        unit={prompt.unit}
        aria-label={prompt.name}
        amount={edit @amount}
        on.input={@is_typing = true}
        on.keydown.enter={@settled = @amount.value()}
      />
    </div>
    <div role="status">
      if @standing is some(standing) { <StandingBadge standing={standing}/> }
    </div>
    <ReasonFields
      name="proposals[{position}]"
      month={month}
      prompt={prompt}
      flagged={if @standing == :needs_reason { @figure } else { none }}
      covers={covers}
      unsent={edit @unsent}
    />
  </div>
}
