// Pieces that several forms use.
import widgets/dialog
import ../../share/months { Month }
import ../../src/records { Effect }

// Not every browser has a month picker, so a month is chosen from a select.
pub view MonthOptions(first: Month, last: Month) {
  for month in first.through(last) key "{month}" {
    <option value="{month}">{months.long(month)}</option>
  }
}

pub view FormDialog(title: Str, on.close, children: view()) {
  <dialog.AlertDialog class="form-dialog" aria-label={title} on.close={on.close()}>
    <h2>{title}</h2>
    children()
  </dialog.AlertDialog>
}

pub view FormButtons(submit: Str, on.cancel) {
  <footer>
    <button class="primary">{submit}</button>
    <button type="button" on.click={on.cancel()}>"Cancel"</button>
  </footer>
}

// Tells head office what a change of range would do, and asks whether to save it.
pub fn confirm_range_change(effect: Effect) -> Bool {
  figures = effect.newly_flagged.with_noun("filed figure", "filed figures")
  flags = effect.cleared.with_noun("flag", "flags")
  var detail = "It would newly flag {figures}, and clear {flags}."
  if effect.cleared > 0 {
    detail.add(" Any waiting explanation that's no longer needed will be closed for good.")
  }

  await dialog.confirm("Save this change?", detail, accept: "Save the change", decline: "Go back")
}
