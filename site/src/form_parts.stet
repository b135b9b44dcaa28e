// Pieces that several forms use.
import widgets/dialog
import ../../share/months { Month }

// Not every browser has a month picker, so a month is chosen from a select.
pub view MonthOptions(first: Month, last: Month) {
  for month in first.through(last) key "{month}" {
    <option value="{month}">{months.long(month)}</option>
  }
}

pub view FormDialog(title: Str, on.close, children: view()) {
  <dialog.AlertDialog class="form-dialog" aria-label={title} on.close={on.close()}>
    <h2>{title}</h2>
    children()
  </dialog.AlertDialog>
}

pub view FormButtons(submit: Str, on.cancel) {
  <footer>
    <button class="primary">{submit}</button>
    <button type="button" on.click={on.cancel()}>"Cancel"</button>
  </footer>
}
