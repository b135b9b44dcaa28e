.chart, .legend { --band: color-mix(in oklab, var(--muted-foreground) 16%, transparent) }
.band.own { --band: color-mix(in oklab, var(--primary-text) 22%, transparent) }
.chart { container-type: inline-size; padding: .6rem .25rem 2.25rem 3.9rem }
.chart svg { display: block; width: 100%; height: 14rem; overflow: visible }
.chart.compact svg { height: 6.5rem }

text { fill: var(--muted-foreground); font-size: 11px; font-variant-numeric: tabular-nums }
.tick { text-anchor: end; dominant-baseline: central }
.month { text-anchor: middle }
@container (max-width: 24rem) { .minor { display: none } }
@container (max-width: 46rem) { .minor.crowded { display: none } }

.rule { stroke: var(--border) }
rect.band { fill: var(--band); shape-rendering: crispEdges }
.cover { fill: var(--tone); fill-opacity: .13; stroke: var(--tone); rx: 3px }
.cover.is-waiting { stroke-dasharray: 4 3 }
.trace { stroke: var(--primary-text); stroke-width: 1.5; pointer-events: none }
.dot { fill: var(--tone); stroke: var(--card); stroke-width: 1.5 }
.dot.is-normal { fill: var(--primary-text) }
.is-in_review { --tone: var(--warning-mark) }

.legend { display: flex; flex-wrap: wrap; gap: .25rem 1.1rem; font-size: .85em; color: var(--muted-foreground) }
.chart > .legend { align-items: center; gap: .35rem; margin: 0 0 .6rem; color: var(--muted-foreground) }
.legend li { display: flex; align-items: center; gap: .35rem; margin: 0 }
.swatch { width: 1rem; height: .7rem; border-radius: 2px; border: 1px solid var(--tone); background: var(--tone-soft) }
.swatch.band { border: 0; background: var(--band) }
.swatch.is-waiting { border-style: dashed }
.swatch.round { width: .7rem; border-radius: 50%; background: var(--tone) }
