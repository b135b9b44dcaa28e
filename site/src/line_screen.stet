// One line at one branch: its chart, its explanations and every figure.
import ../../src/summaries { Summary }
import ../../src/trends
import ./chart { Chart, Legend }
import ./labels { StageBadge, explanation_link, normal_text, terms_text }
import ./layout { Shell }
import ./readings_table { ReadingsTable }

view LineScreen(
  branch_id: Text,
  line_id: Text,
) at "/branches/{branch_id}/lines/{line_id}" in Shell {
  live history = await Server.trends.history(branch_id, line_id)
  live trend = @history.trend

  <title>"{@history.branch_name}, {@trend.line_name}"</title>
  <header>
    <hgroup>
      <h1>{@trend.line_name}</h1>
      <p>
        <a href="/branches/{branch_id}">{@history.branch_name}</a>
        " · Normally {normal_text(@history.normal, @trend.unit, @history.is_own_range)}"
      </p>
    </hgroup>
    if @history.may_explain {
      <a class="button" href="/branches/{branch_id}/lines/{line_id}/explain">"Explain a figure"</a>
    }
  </header>
  <div class="card stack"><Chart trend={@trend}/><Legend/></div>
  <section>
    <h2>"Explanations"</h2>
    if @history.explanations.is_empty() { <p class="muted">"This line has no explanations."</p> }
    <ul class="list">
      for summary in @history.explanations key summary.number {
        <ExplanationItem summary={summary}/>
      }
    </ul>
  </section>
  <section>
    <h2>"Figures"</h2>
    <ReadingsTable readings={@history.readings} heading={:month}/>
  </section>
}

pub view ExplanationItem(summary: Summary) {
  <li>
    <div>
      <a href={explanation_link(summary)}>{terms_text(summary.terms, summary.unit)}</a>
      <small class="excerpt">{summary.reason.text}</small>
    </div>
    <StageBadge stage={summary.stage}/>
  </li>
}
