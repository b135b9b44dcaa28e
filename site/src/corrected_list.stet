// The queue's corrections that cleared a flag.
import locale
import ../../share/months
import ../../src/corrections { Correction }

pub view CorrectedList(corrected: [Correction]) {
  <section class="corrected">
    <hgroup>
      <h2>"Corrected after a flag"</h2>
      <p>"Each of these was flagged, and was then changed to a figure that passed."</p>
    </hgroup>
    <ul class="list">
      for it in corrected key "{it.branch_id} {it.filing_number} {it.flag.line_id}" {
        <Item correction={it}/>
      }
    </ul>
  </section>
}

view Item(correction: Correction) {
  Correction { branch_id, branch_name, line_name, month, flag, unit, .. } = correction
  subject = "{line_name} at {branch_name}, {months.long(month)}"
  change = "{unit.show(flag.was)} to {unit.show(flag.now)}"

  <li>
    <div>
      <a href="/branches/{branch_id}/returns/{month}">{subject}</a>
      <small>
        "Corrected from " <strong>{change}</strong>
        " by {correction.corrector} on {locale.date_time(correction.corrected_at)}"
      </small>
    </div>
  </li>
}
