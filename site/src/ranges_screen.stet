// Where head office sees all of one branch's ranges, and gives it its own.
import calls
import editing { Draft }
import locale
import widgets/toasts
import ../../share/amounts { Range }
import ../../share/months { Month }
import ../../share/own_ranges { Period, Setting }
import ../../src/account
import ../../src/ranges { LineRanges }
import ../../src/suggestions { Percent, Suggestion }
import ./form_parts { MonthOptions, confirm_range_change }
import ./labels { normal_text }
import ./range_fields { DraftRange }
import ./set_up { SetUp }

type Choice = leave | own(Range) | firms
data PlanRow { key line_id: Text, choice: Choice = :leave }
data Plan { period: Period, rows: List<PlanRow> }

fn settings_in(plan: Plan) -> List<Setting> {
  plan.rows.filter_map(row => match row.choice {
    :leave => none
    :own(range) => some(Setting { line_id: row.line_id, range })
    :firms => some(Setting { line_id: row.line_id, range: none })
  })
}

view RangesScreen(branch_id: Text) at "/set-up/branches/{branch_id}/ranges" in SetUp {
  live me = await Server.account.me()
  live shown = await Server.ranges.show(branch_id)
  live decision = calls.deciding_on(@shown.revision)
  var draft = Draft<Plan>.blank().preset((edit new) => new.set(Plan {
    period: Period { first_month: @me.this_month },
    rows: @shown.lines.map(line => PlanRow { line_id: line.id }),
  }))

  var percent: Percent = 10
  var suggested: List<Suggestion> = []

  fn suggest() {
    first_month = @draft.period.first_month.value() else return
    fresh = await Server.suggestions.for_branch(branch_id, first_month, @percent)
    for Suggestion { line_id, range } in fresh {
      at = @draft.rows.find_where(row => row.line_id.value() == line_id) else continue
      earlier = @suggested.first_where(it => it.line_id == line_id)?.range
      if range is some(own) {
        @draft.rows[at].choice.set(:own(own))
      } else if earlier is some(stale) and @draft.rows[at].choice.value() == some(:own(stale)) {
        @draft.rows[at].choice.set(:leave)
      }
    }

    @suggested = fresh
  }

  // Returns whether it was saved.
  fn save(plan: Plan) -> Bool {
    settings = settings_in(plan)
    effect = await Server.ranges.preview(branch_id, plan.period, settings)
    if not await confirm_range_change(effect) { return false }
    await Server.ranges.set(branch_id, @decision.seen, plan.period, settings, effect)
    @suggested = []
    toasts.show("The ranges for {@shown.branch_name} have been saved.", kind: :success)
    true
  }

  <title>"Ranges for {@shown.branch_name}"</title>
  <hgroup>
    <h2>"Ranges for {@shown.branch_name}"</h2>
    <p>
      "A change overwrites just the months that you choose, for just the lines that you change."
    </p>
  </hgroup>
  <form
    class="plan"
    edits={edit @draft}
    key={branch_id}
    on.submit={if await save(form) { form.reset() }}
  >
    <PeriodFields period={edit @draft.period} this_month={@me.this_month}/>
    <div class="row suggest">
      <label>
        "Plus and minus"
        <select value={edit @percent}>
          for choice in 1..=100 { <option value="{choice}">"{choice}%"</option> }
        </select>
      </label>
      <button type="button" on.click={await suggest()}>"Suggest from history"</button>
    </div>
    <SuggestionNote suggested={@suggested} lines={@shown.lines}/>
    if @shown.lines.is_empty() { <p class="muted">"There are no lines yet."</p> }
    <div>
      for i, row in @draft.rows {
        line = @shown.lines.first_where(it => it.id == row.line_id.value()) else continue
        <PlanLine line={line} choice={edit @draft.rows[i].choice}/>
      }
    </div>
    <footer>
      <button class="primary">"Change ranges"</button>
      <button
        type="button"
        on.click={
          form.reset()
          @suggested = []
        }
      >
        "Clear"
      </button>
    </footer>
  </form>
}

view PeriodFields(edit period: Draft<Period>, this_month: Month) {
  live earliest = months.plus(this_month, -120)
  live latest = months.plus(this_month, 120)

  <fieldset class="range-fields" aria-label="Months to change" form-part={edit @period}>
    <label>
      "First month"
      <select value={edit @period.first_month}>
        <MonthOptions first={@earliest} last={@latest}/>
      </select>
    </label>
    <label>
      "Last month"
      <select value={edit @period.last_month}>
        <option value="">"No last month"</option>
        <MonthOptions first={@earliest} last={@latest}/>
      </select>
    </label>
  </fieldset>
}

view SuggestionNote(suggested: [Suggestion], lines: [LineRanges]) {
  left_out = lines.filter(line => suggested.any(it => it.line_id == line.id and it.range is none))

  <p class="muted suggested" role="status">
    if suggested.is_empty() {
      "This fills in a range around the median of each line's latest six figures before the first month."
    } else {
      "Nothing has been saved yet."
    }
    if not left_out.is_empty() {
      " There's no suggestion for {locale.list(left_out.map(line => line.name))}. A line needs three earlier figures, and a range that isn't too large."
    }
  </p>
}

view PlanLine(line: LineRanges, edit choice: Draft<Choice>) {
  <div class="plan-line">
    <div>
      <strong>{line.name}</strong>
      if line.is_retired { " " <span class="badge">"Retired"</span> }
      <ul class="bare">
        for i, span in line.spans key i {
          when = months.span_text(span.first_month, span.last_month)
          <li class.muted={not span.is_own}>
            "{when}: {normal_text(span.range, line.unit, span.is_own)}"
          </li>
        }
      </ul>
    </div>
    <select aria-label="Change to {line.name}" value={edit @choice}>
      <option value="leave">"No change"</option>
      <option value="own">"Its own range"</option>
      <option value="firms">"The firm's range"</option>
    </select>
    if @choice.own.is_on() {
      <DraftRange caption={:row(line.name)} unit={line.unit} range={edit @choice.own}/>
    }
  </div>
}
