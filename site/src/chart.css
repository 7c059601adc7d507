.chart { padding: .5rem 0 1.4rem 2.6rem }
svg { display: block; width: 100%; height: 200px; overflow: visible; font-size: 11px; font-variant-numeric: tabular-nums }
.rule { stroke: var(--border) }
.period { fill: var(--warning-mark); fill-opacity: .1; stroke: var(--warning-mark); stroke-opacity: .6; stroke-dasharray: 3 3 }
.time-label { fill: var(--muted-foreground); text-anchor: end; dominant-baseline: middle }
.date-label { fill: var(--muted-foreground); text-anchor: middle }
.window { fill: var(--chart-1); fill-opacity: .17 }
.window.blocked { fill: var(--destructive); fill-opacity: .65 }
g:hover .window { fill-opacity: .4 }
.begins { fill: var(--warning-mark) }
.run { stroke: var(--primary-text); stroke-width: 4; stroke-linecap: round; pointer-events: none }
.run-label { fill: var(--foreground); font-size: 13px; font-weight: 700; text-anchor: middle; pointer-events: none }
.bead { fill: var(--chart-2) }
.bead.blocked { fill: var(--destructive) }
.held .bead { fill: none; stroke: var(--muted-foreground); stroke-width: 1.5 }
.held .window { fill: var(--muted-foreground) }
.run.held { stroke: var(--muted-foreground); stroke-dasharray: 0 7 }
.run-label.held { fill: var(--muted-foreground); font-weight: 400 }

.legend { display: flex; flex-wrap: wrap; gap: .25rem 1.25rem; margin: 0; padding: 0; list-style: none; color: var(--muted-foreground) }
.legend li { display: flex; align-items: center; gap: .4rem; margin: 0 }
.key-run { width: 1.25rem; height: 4px; border-radius: 2px; background: var(--primary-text) }
.key-run.held { height: 0; border-radius: 0; border-top: 4px dotted var(--muted-foreground); background: none }
.key-bead { width: 8px; height: 8px; border-radius: 50%; background: var(--chart-2) }
.key-window { width: .7rem; height: 1rem; border-radius: 2px; background: var(--chart-1); opacity: .25 }
.key-period { width: 1rem; height: 1rem; border: 1px dashed var(--warning-mark); background: color-mix(in srgb, var(--warning-mark) 10%, transparent) }
.key-begins { width: 5px; height: 5px; border-radius: 50%; background: var(--warning-mark) }

@media (width < 45rem) {
  .minor { display: none }
  .run-label { font-size: 11px }
}
