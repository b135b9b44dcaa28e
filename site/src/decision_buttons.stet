// A reviewer's two choices.
import icons { Icon }
import widgets/dialog
import widgets/toasts
import ../../share/months
import ../../src/review
import ../../src/summaries { Summary }
import ./form_parts { FormButtons, FormDialog }
import ./labels { terms_text }

// An explanation never changes, so its number is enough to say what the reviewer saw.
pub view DecisionButtons(summary: Summary) {
  live subject = "{summary.line_name} at {summary.branch_name}"
  var is_returning = false

  // This asks first, since it's final, and the next card moves up under the pointer afterward.
  fn accept() {
    detail = "Figures of {terms_text(summary.terms, summary.unit)}, will pass without review. This can't be undone."
    news = "{@subject} is covered until {months.long(summary.terms.last_month)}."
    if await dialog.confirm("Accept {@subject}?", detail, accept: "Accept explanation") {
      await Server.review.accept(summary.branch_id, summary.number)
      toasts.show(news, kind: :success)
    }
  }

  <div class="row">
    <button class="primary" aria-label="Accept {@subject}" on.click={await accept()}>
      <Icon name={icons.check}/>"Accept"
    </button>
    <button aria-label="Return {@subject}" on.click={@is_returning = true}>
      <Icon name={icons.undo_2}/>"Return"
    </button>
  </div>
  if @is_returning {
    <ReturnDialog summary={summary} on.close={@is_returning = false}/>
  }
}

view ReturnDialog(summary: Summary, on.close) {
  <FormDialog title="Return this to {summary.branch_name}" on.close={on.close()}>
    <form
      on.submit={
        await Server.review.send_back(summary.branch_id, summary.number, form)
        toasts.show("The explanation has gone back to the branch.")
        await on.close()
      }
    >
      <div>
        <label>
          "What should they change?" <textarea name="note" required autofocus></textarea>
        </label>
      </div>
      <FormButtons submit="Return explanation" on.cancel={on.close()}/>
    </form>
  </FormDialog>
}
