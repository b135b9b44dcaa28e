// A reviewer's first screen has only fresh surprises, corrections that cleared a flag, and
// explanations that have run out.
import icons { Icon }
import ../../share/months
import ../../src/cases { Case }
import ../../src/queue { Queue }
import ../../src/readings { Reading }
import ../../src/summaries { Summary }
import ../../src/tallies { Tally }
import ./case_card { CaseBody, occasion_label }
import ./chart { Legend }
import ./corrected_list { CorrectedList }
import ./labels { explanation_link, terms_text }

pub view QueueView(queue: Queue) {
  live count = queue.waiting.size + queue.corrected.size

  <title>"To review ({@count})"</title>
  <hgroup>
    <h1>"To review"</h1>
    <p>"Figures that are normal, or already explained, pass without you."</p>
  </hgroup>
  <section class="one-month">
    <hgroup>
      <h2>"{months.long(queue.latest.month)} only"</h2>
      <p>"These counts are for that one month. The lists below cover every month."</p>
    </hgroup>
    <TallyStats tally={queue.latest}/>
  </section>
  if @count == 0 {
    <div class="empty"><Icon name={icons.circle_check}/><p>"Nothing is waiting for you."</p></div>
  }
  if not queue.waiting.is_empty() {
    <section>
      <header><h2>"Waiting for a decision ({queue.waiting.size})"</h2><Legend/></header>
      for case in queue.waiting key "{case.summary.branch_id} {case.summary.number}" {
        <CaseCard case={case}/>
      }
    </section>
  }
  if not queue.corrected.is_empty() { <CorrectedList corrected={queue.corrected}/> }
  <div class="columns">
    if not queue.run_out.is_empty() { <RunOut summaries={queue.run_out}/> }
    if not queue.with_branches.is_empty() { <WithBranches readings={queue.with_branches}/> }
  </div>
}

pub view TallyStats(tally: Tally) {
  <dl class="stats">
    <div>
      <dt>"{months.long(tally.month)} returns"</dt><dd>"{tally.filed} of {tally.expected}"</dd>
    </div>
    <div><dt>"Normal figures"</dt><dd>"{tally.normal}"</dd></div>
    <div><dt>"Covered figures"</dt><dd>"{tally.covered}"</dd></div>
    <div><dt>"Flagged figures"</dt><dd>"{tally.flagged}"</dd></div>
  </dl>
}

view CaseCard(case: Case) {
  summary = case.summary

  <article class="card stack">
    <div class="row">
      <h3>
        <a href="/branches/{summary.branch_id}/lines/{summary.line_id}">
          "{summary.line_name} at {summary.branch_name}"
        </a>
      </h3>
      if case.occasion is some(occasion) {
        <span class="badge hue-{Int(occasion) + 1}">{occasion_label(occasion)}</span>
      }
    </div>
    <CaseBody case={case}/>
  </article>
}

view RunOut(summaries: [Summary]) {
  <section class="run-out">
    <hgroup>
      <h2>"Just run out"</h2>
      <p>"The next return is flagged unless the figure is back to normal."</p>
    </hgroup>
    <ul class="list">
      for summary in summaries key "{summary.branch_id} {summary.number}" {
        <li>
          <div>
            <a href={explanation_link(summary)}>"{summary.line_name} at {summary.branch_name}"</a>
            <small>{terms_text(summary.terms, summary.unit)}</small>
          </div>
        </li>
      }
    </ul>
  </section>
}

view WithBranches(readings: [Reading]) {
  <section class="with-branches">
    <hgroup>
      <h2>"With the branches"</h2>
      <p>"These are flagged, and their managers still owe a reason."</p>
    </hgroup>
    <ul class="list">
      for i, reading in readings key i {
        figure = reading.figure
        <li>
          <div>
            <a href="/branches/{figure.branch_id}/lines/{figure.line_id}">
              "{reading.line_name} at {reading.branch_name}"
            </a>
            <small>"{reading.unit.show(figure.amount)} in {months.long(figure.month)}"</small>
          </div>
          if reading.explanation is not none { <span class="badge danger">"Returned"</span> }
        </li>
      }
    </ul>
  </section>
}
