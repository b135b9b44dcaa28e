// One branch. This is its manager's first screen, and a reviewer can open it too.
import ../../share/months
import ../../src/overview { Overview }
import ../../src/tallies { Tally }
import ../../src/trends { Trend }
import ./chart { Chart, Legend }
import ./labels { StandingBadge }
import ./layout { Shell }
import ./to_do { ToDo }

view BranchScreen(branch_id: Text) at "/branches/{branch_id}" in Shell {
  live branch = await Server.overview.show(branch_id)

  <BranchView branch={@branch}/>
}

pub view BranchView(branch: Overview) {
  <title>{branch.name}</title>
  <header>
    <h1>{branch.name}</h1>
    if branch.may_file and branch.due.is_empty() and branch.may_file_early is some(month) {
      <a class="button" href="/branches/{branch.branch_id}/returns/{month}/file">
        "File {months.long(month)} early"
      </a>
    }
  </header>
  <ToDo branch={branch}/>
  <section>
    <header><h2>"Lines"</h2><Legend/></header>
    <div class="tiles">
      for trend in branch.trends key trend.line_id {
        <LineTile branch_id={branch.branch_id} trend={trend}/>
      }
    </div>
  </section>
  <section>
    <h2>"Returns"</h2>
    if branch.returns.is_empty() { <p class="muted">"None has been filed yet."</p> }
    <ul class="bare return-links">
      for tally in branch.returns key "{tally.month}" {
        <ReturnLink branch_id={branch.branch_id} tally={tally}/>
      }
    </ul>
  </section>
}

view LineTile(branch_id: Str, trend: Trend) {
  latest = trend.points.last_where(point => point.mark is not none)

  <article class="card">
    <div class="row">
      <h3><a href="/branches/{branch_id}/lines/{trend.line_id}">{trend.line_name}</a></h3>
      if latest?.mark is some(mark) and mark.standing is not :normal {
        <span class="end"><StandingBadge standing={mark.standing}/></span>
      }
    </div>
    if latest is some(point) and point.mark is some(mark) {
      <p><strong>{trend.unit.show(mark.amount)}</strong>" in {months.short(point.month)}"</p>
    } else {
      <p>"No figures in the past year"</p>
    }
    <Chart trend={trend} is_small/>
  </article>
}

view ReturnLink(branch_id: Str, tally: Tally) {
  <li>
    <a href="/branches/{branch_id}/returns/{tally.month}">{months.long(tally.month)}</a>
    if tally.flagged > 0 { <small class="warning">"{tally.flagged} flagged"</small> }
    if tally.covered > 0 { <small class="success">"{tally.covered} covered"</small> }
    if tally.flagged + tally.covered == 0 { <small class="muted">"All normal"</small> }
  </li>
}
