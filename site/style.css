@import "stet/look";

@palette { color: #2f4b9e; gray: cool }

:root { --font-heading: Charter, "Iowan Old Style", Georgia, serif }

/* The frame */
.account { flex-wrap: nowrap }
.account > a { display: flex; align-items: center; gap: .6rem; min-width: 0; color: inherit; text-decoration: none; line-height: 1.25 }
.account small { display: block; color: var(--muted-foreground) }
.refusal { margin-top: 10vh }
.refusal h1 { font-size: 1.35rem }
.steps { max-width: 40rem; counter-reset: step }
.steps .emblem::before { counter-increment: step; content: counter(step); font-weight: 600 }
.short-form { max-width: 26rem }
.form-dialog { width: 32rem; text-align: start; white-space: normal }
.stats { margin-bottom: .75rem }
.form-dialog > h2 { margin-bottom: 1rem }
.bare { list-style: none; margin: 0; padding: 0 }

/* Fields */
.amount input { min-width: 0; text-align: end; font-variant-numeric: tabular-nums }
.range-fields { display: grid; grid-template-columns: 1fr 1fr; gap: .25rem .75rem; align-items: start }
.range-fields > .field-error { grid-column: 1 / -1 }
.range-fields > fieldset:has(.field-error) .amount { border-color: var(--destructive) }

/* A standing or a stage has the same color wherever it's shown. Flags are amber or red. */
.is-normal, .is-run_out, .is-withdrawn, .is-no_longer_needed { --tone: var(--muted-foreground); --tone-soft: var(--secondary) }
.is-covered, .is-accepted, .is-in_force, .is-upcoming { --tone: var(--success); --tone-soft: var(--success-soft) }
.is-in_review, .is-waiting { --tone: var(--warning); --tone-soft: var(--warning-soft) }
.is-needs_reason, .is-returned { --tone: var(--destructive); --tone-soft: var(--destructive-soft) }
a.tone { font-size: inherit; text-decoration: none }
.own-range, a.own-range { text-decoration: underline dotted; text-underline-offset: .25em }
.tone { color: var(--tone); background: var(--tone-soft) }

/* What people have written */
.quote { margin: 0; padding-inline-start: .85rem; border-inline-start: 3px solid var(--border) }
.quote blockquote { margin: 0 0 .2rem; padding: 0; border: 0; color: inherit; font: 1.1rem/1.45 var(--font-heading); white-space: pre-line; overflow-wrap: anywhere }
.quote figcaption { margin: 0; font-size: .85em; color: var(--muted-foreground) }
.excerpt { display: -webkit-box; -webkit-box-orient: vertical; -webkit-line-clamp: 2; overflow: hidden; overflow-wrap: anywhere }

/* A branch */
.to-do { padding-block: .25rem }
.to-do > li { align-items: center }
.to-do > li:last-child { border-bottom: 0 }
.to-do small { white-space: normal; overflow-wrap: anywhere }
.to-do .button { min-width: 5.5rem }
.emblem { display: grid; place-items: center; flex: none; width: 2.25rem; height: 2.25rem; border-radius: 50%; color: var(--tone, var(--primary-text)); background: var(--tone-soft, var(--selected)) }
.tiles { display: grid; grid-template-columns: repeat(auto-fill, minmax(min(19rem, 100%), 1fr)); gap: 1rem }
.tiles > .card { display: grid; gap: .25rem; align-content: space-between }
.tiles p { color: var(--muted-foreground) }
.tiles p strong { font-size: 1.3rem; color: var(--foreground) }
h3 { font-size: 1.05rem }
h3 > a { color: inherit; text-decoration: none }
h3 > a:hover { text-decoration: underline }
.return-links { display: grid; grid-template-columns: repeat(auto-fill, minmax(9.5rem, 1fr)); gap: .9rem }
.return-links li { margin: 0 }
.return-links a { display: block }
.return-links small { margin-inline-end: .5rem }

/* An explanation beside its chart */
.case { display: grid; grid-template-columns: repeat(auto-fit, minmax(min(22rem, 100%), 1fr)); gap: 1.25rem 2rem; align-items: start }
.facts { display: grid; grid-template-columns: 6.5rem 1fr; gap: .35rem 1rem; margin: 0; color: var(--muted-foreground) }
.facts dt, .facts dd { margin: 0; font: inherit }
.facts strong { color: var(--foreground) }
.comparison { display: block; text-wrap: balance }
.comparison + div { margin-top: .35rem }

/* Corrections that cleared a flag */
.corrected li { flex-wrap: wrap; align-items: center }
.corrected li > div { flex: 2 1 18rem }
.corrected li > p { flex: 1 1 14rem }
.corrected small, .history small { white-space: normal; overflow-wrap: anywhere }
.corrected strong { color: var(--foreground) }

/* Ranges */
.changer small { display: block }
.plan { max-width: 62rem }
.plan > .range-fields { max-width: 30rem }
.suggest { align-items: end }
.plan-line { display: grid; grid-template-columns: 1fr 11rem 19rem; gap: .5rem 1rem; align-items: start; padding-block: .85rem; border-bottom: 1px solid var(--border) }
.plan-line:last-child { border-bottom: 0; padding-bottom: 0 }
.plan-line > .range-fields { grid-template-columns: repeat(2, minmax(0, 1fr)) }
.plan-line input { width: 100% }
.plan-line > *, .plan-line li { margin-block: 0 }
.plan-line ul { font-size: .9em }

@media (max-width: 64rem) {
  .plan-line { grid-template-columns: 1fr }
}

/* People */
.inviter small { display: block }

/* The form for a return */
.sheet { max-width: 56rem }
.sheet-line { display: grid; grid-template-columns: 1fr 10rem 12rem; gap: .75rem 1.25rem; align-items: center; padding-block: .85rem; border-bottom: 1px solid var(--border) }
.sheet-line:last-child { border-bottom: 0; padding-bottom: 0 }
.sheet-line > :first-child small { display: block; color: var(--muted-foreground) }
.sheet-line > :first-child .agreed { color: var(--success) }
.reason-fields { grid-column: 1 / -1; display: grid; grid-template-columns: 3fr 2fr; gap: .85rem 1.25rem; align-items: end; padding: 1rem; border-radius: var(--radius); background: var(--muted); border: 1px solid var(--border) }
.reason-fields > * { margin-block: 0 }
.reason-fields[hidden] { display: none }
.reason-fields > p, .reason-fields > .whole-row { grid-column: 1 / -1; max-width: none }

@media (max-width: 48rem) {
  .sheet-line { grid-template-columns: 9rem 1fr; gap: .5rem .75rem }
  .sheet-line > :first-child { grid-column: 1 / -1 }
  .reason-fields { grid-template-columns: 1fr }
}

/* Signing in */
.porch { max-width: 28rem; padding-top: 10vh }
.porch > hgroup { text-align: center }
.porch h1 { font-size: 1.35rem }
.porch .brand { display: flex; justify-content: center; align-items: center; gap: .5rem; font: 600 1.75rem var(--font-heading); text-decoration: none }
.sign-in { width: 100%; max-width: 24rem; margin-inline: auto }
.signed-out { visibility: hidden }
.sign-in-again { width: 26rem; border: 0; background: none; box-shadow: none }
.sign-in-again[open] { display: grid; gap: 1rem }
.sign-in-again > .row { order: -1 }
.sign-in-again::backdrop { background: var(--background) }
