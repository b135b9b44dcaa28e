// One explanation, and what has become of it.
import widgets/dialog
import ../../src/cases
import ../../src/explanations
import ../../src/summaries { Summary }
import ./case_card { CaseBody }
import ./chart { Legend }
import ./labels { StageBadge, follow_up_link }
import ./layout { Shell }
import ./line_screen { ExplanationItem }

view ExplanationScreen(
  branch_id: Text,
  number: Int,
) at "/branches/{branch_id}/explanations/{number}" in Shell {
  live case = await Server.cases.show(branch_id, number)
  live summary = @case.summary

  <title>"{@summary.branch_name}, explanation {number}"</title>
  <header>
    <hgroup>
      <h1>"Explanation for {@summary.line_name}"</h1>
      <p>
        <a href="/branches/{branch_id}">{@summary.branch_name}</a>
        " · No. {number} · "
        <StageBadge stage={@summary.stage}/>
      </p>
    </hgroup>
    if @case.may_change { <ManagersButtons summary={@summary}/> }
  </header>
  <div class="card stack"><CaseBody case={@case}/><Legend/></div>
  if not @case.later.is_empty() {
    <section>
      <h2>"Followed by"</h2>
      <ul class="list">
        for later in @case.later key later.number { <ExplanationItem summary={later}/> }
      </ul>
    </section>
  }
}

view ManagersButtons(summary: Summary) {
  if summary.stage is :waiting {
    <button
      on.click={
        if await dialog.confirm("Withdraw this explanation?", accept: "Withdraw it") {
          await Server.explanations.withdraw(summary.branch_id, summary.number)
        }
      }
    >
      "Withdraw"
    </button>
  }
  <a class="button primary" href={follow_up_link(summary)}>
    if summary.stage is :waiting | :returned { "Revise" } else { "Widen or extend" }
  </a>
}
