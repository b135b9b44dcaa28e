// The words and colors that every screen uses for a figure's standing and an explanation's stage.
import icons { Icon }
import locale
import ../../share/amounts { Range, Unit }
import ../../share/flags { Standing }
import ../../share/terms { Terms }
import ../../src/summaries { Remark, Stage, Summary }

pub view StandingIcon(standing: Standing) {
  match standing {
    :normal => <Icon name={icons.check}/>
    :covered => <Icon name={icons.shield_check}/>
    :in_review => <Icon name={icons.hourglass}/>
    :needs_reason => <Icon name={icons.flag}/>
  }
}

pub view StandingBadge(standing: Standing) {
  <span class="badge tone is-{standing.name}">
    <StandingIcon standing={standing}/>{standing.label}
  </span>
}

pub view StageBadge(stage: Stage) {
  <span class="badge tone is-{stage.name}">{stage.label}</span>
}

pub fn normal_text(normal: Range, unit: Unit, is_own: Bool) -> Text {
  if is_own { "{unit.show_range(normal)} (branch's own)" } else { unit.show_range(normal) }
}

pub fn terms_text(terms: Terms, unit: Unit) -> Text {
  "{unit.show_range(terms.range)}, {terms.months_text()}"
}

pub fn explanation_link(summary: Summary) -> Href {
  "/branches/{summary.branch_id}/explanations/{summary.number}"
}

pub fn follow_up_link(summary: Summary) -> Href {
  "/branches/{summary.branch_id}/lines/{summary.line_id}/explain?follows={summary.number}"
}

// Takes the place of a reviewer's buttons.
pub view ForAColleague(branch_name: Str) {
  <p class="muted">
    "You've filed or explained figures for {branch_name}, so a colleague has to review this."
  </p>
}

// What the manager said, and then what was decided.
pub view Conversation(summary: Summary) {
  <Quote remark={summary.reason} verb="Sent"/>
  if summary.decision is some(decision) {
    <Quote remark={decision} verb={decision_verb(summary.stage)}/>
  }
}

table decision_verb(stage: Stage) -> Str {
  :returned         => "Returned"
  :withdrawn        => "Withdrawn"
  :no_longer_needed => "Closed after a change of range"
  else              => "Accepted"
}

view Quote(remark: Remark, verb: Str) {
  <figure class="quote">
    if not remark.text.is_blank() { <blockquote>{remark.text}</blockquote> }
    <figcaption>"{verb} by {remark.person} on {locale.moment_date(remark.made_at)}"</figcaption>
  </figure>
}
