@import "stet/look";

@palette { color: #2f4b9e; gray: cool }

:root { --font-heading: Charter, "Iowan Old Style", Georgia, serif }

/* The frame */
.account { flex-wrap: nowrap }
.account > a { display: flex; align-items: center; gap: .6rem; min-width: 0; color: inherit; text-decoration: none; line-height: 1.25 }
.account small { display: block; color: var(--muted-foreground) }
.short-form { max-width: 26rem }
.form-dialog { width: 32rem }
.form-dialog > h2 { margin-bottom: 1rem }
.bare { list-style: none; margin: 0; padding: 0 }

/* Fields */
.amount input { min-width: 0; text-align: end; font-variant-numeric: tabular-nums }
.range-fields { display: grid; grid-template-columns: 1fr 1fr; gap: .25rem .75rem; align-items: start }
.range-fields > .field-error { grid-column: 1 / -1 }

/* Signing in */
.porch { max-width: 28rem; padding-top: 10vh }
.porch > .brand { display: flex; justify-content: center; align-items: center; gap: .5rem; font: 600 1.75rem var(--font-heading); text-decoration: none }
.sign-in { width: 100%; max-width: 24rem; margin-inline: auto }
.signed-out { visibility: hidden }
.sign-in-again { width: 26rem; border: 0; background: none; box-shadow: none }
.sign-in-again[open] { display: grid; gap: 1rem }
.sign-in-again > .row { order: -1 }
.sign-in-again::backdrop { background: var(--background) }
fieldset[name=code] { display: contents }
