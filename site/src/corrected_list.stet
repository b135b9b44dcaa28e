// The queue's corrections that cleared a flag.
import icons { Icon }
import locale
import widgets/dialog
import ../../share/months
import ../../src/unseen_corrections { Correction }
import ../../src/review
import ./labels { ForAColleague }

pub view CorrectedList(corrected: [Correction]) {
  <section class="corrected">
    <hgroup>
      <h2>"Corrected after a flag"</h2>
      <p>"Each of these was flagged, and was then changed to a figure that passed."</p>
    </hgroup>
    <ul class="list">
      for it in corrected key "{it.branch_id} {it.filing_number} {it.flag.line_id}" {
        <Item correction={it}/>
      }
    </ul>
  </section>
}

view Item(correction: Correction) {
  Correction { branch_id, month, corrector, corrected_at, .. } = correction

  <li>
    <div>
      <a href="/branches/{branch_id}/returns/{month}">{subject(correction)}</a>
      <small>
        "Corrected from " <strong>{change(correction)}</strong>
        " by {corrector} on {locale.date_time(corrected_at)}"
      </small>
    </div>
    if correction.may_mark {
      <SeenButton correction={correction}/>
    } else {
      <ForAColleague branch_name={correction.branch_name}/>
    }
  </li>
}

view SeenButton(correction: Correction) {
  live named = "{subject(correction)}, {change(correction)}"

  // This asks first, since it's final, and the next item moves up under the pointer afterward.
  fn mark_seen() {
    detail = "{@named}, will leave the queue. This can't be undone."
    if await dialog.confirm("Mark this correction as seen?", detail, accept: "Mark as seen") {
      await Server.review.mark_seen(
        correction.branch_id, correction.filing_number, correction.flag.line_id,
      )
    }
  }

  <button aria-label="Mark as seen: {@named}" on.click={await mark_seen()}>
    <Icon name={icons.eye}/>"Mark as seen"
  </button>
}

fn subject(correction: Correction) -> Text {
  "{correction.line_name} at {correction.branch_name}, {months.long(correction.month)}"
}

fn change(correction: Correction) -> Text {
  "{correction.unit.show(correction.flag.was)} to {correction.unit.show(correction.flag.now)}"
}
