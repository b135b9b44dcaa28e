// What a branch owes. Its manager gets a button for each item.
import icons { Icon }
import ../../share/months { Month }
import ../../src/overview { Overview }
import ../../src/readings { Reading }
import ../../src/summaries { Summary }
import ./labels { follow_up_link, normal_text }

pub view ToDo(branch: Overview) {
  if branch.due.is_empty() and branch.unexplained.is_empty() and branch.run_out.is_empty() {
    <p class="alert success">
      <Icon name={icons.circle_check}/>"Every return is in, and every odd figure has a reason."
    </p>
    return
  }
  <ul class="list card to-do" aria-label="To do">
    for i, reading in branch.unexplained key i {
      <ReasonOwed reading={reading} may_act={branch.may_file}/>
    }
    for month in branch.due key "{month}" {
      <ReturnOwed branch_id={branch.branch_id} month={month} may_act={branch.may_file}/>
    }
    for summary in branch.run_out key summary.number {
      <RanOut summary={summary} may_act={branch.may_file}/>
    }
  </ul>
}

view ReasonOwed(reading: Reading, may_act: Bool) {
  figure = reading.figure

  <li>
    <span class="emblem tone is-needs_reason"><Icon name={icons.flag}/></span>
    <div>
      <strong>
        "{reading.line_name} of {reading.unit.show(figure.amount)} in {months.long(figure.month)} needs a reason"
      </strong>
      <small>
        if reading.explanation?.decision is some(decision) {
          "{decision.person} returned the last one: “{decision.text}”"
        } else {
          "The normal range is {normal_text(reading.normal, reading.unit, reading.is_own_range)}."
        }
      </small>
    </div>
    if may_act and reading.explanation is some(returned) {
      <a class="button" href={follow_up_link(returned)}>"Revise"</a>
    } else if may_act {
      <a
        class="button"
        href="/branches/{figure.branch_id}/lines/{figure.line_id}/explain?month={figure.month}"
      >
        "Explain"
      </a>
    }
  </li>
}

view ReturnOwed(branch_id: Str, month: Month, may_act: Bool) {
  <li>
    <span class="emblem"><Icon name={icons.file_pen_line}/></span>
    <div><strong>"The {months.long(month)} return is due"</strong></div>
    if may_act {
      <a
        class="button primary"
        aria-label="File {months.long(month)}"
        href="/branches/{branch_id}/returns/{month}/file"
      >
        "File"
      </a>
    }
  </li>
}

view RanOut(summary: Summary, may_act: Bool) {
  <li>
    <span class="emblem tone is-run_out"><Icon name={icons.calendar_x}/></span>
    <div>
      <strong>
        "The explanation for {summary.line_name} ran out in {months.long(summary.terms.last_month)}"
      </strong>
      <small>"There's nothing to do if the figure is back to normal."</small>
    </div>
    if may_act {
      <a class="button" href={follow_up_link(summary)}>"Extend"</a>
    }
  </li>
}
