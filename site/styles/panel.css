.panel {
  display: flex;
  flex-direction: column;
  gap: 10px;
  min-height: 0;
}

.panel h2 {
  margin: 10px 0 2px;
  color: var(--muted-foreground);
  font: 600 0.78rem var(--font-sans);
  letter-spacing: 0.06em;
  text-transform: uppercase;
}

.road-warning {
  display: flex;
  align-items: center;
  gap: 8px;
  margin: 0 0 8px;
  padding: 10px 12px;
  border-radius: var(--radius);
  font-weight: 600;
  transition: background 0.3s;
}

.road-warning[data-state="clear"] { background: light-dark(#dcf0d6, #1d3a20); color: light-dark(#1c5423, #b5e6b0) }
.road-warning[data-state="coming"] { background: light-dark(#fdeab8, #45350c); color: light-dark(#634200, #fbdc8c) }
.road-warning[data-state="blocked"] { background: #c1272d; color: white }

.line-chart { margin: 0 }
.line-chart svg { display: block; width: 100% }
.line-chart text { fill: var(--muted-foreground); font-size: 10.5px }
.line-chart .time { text-anchor: middle }
.line-chart .time-0 { text-anchor: start }
.line-chart .time-3 { text-anchor: end }
.line-chart .past { fill: var(--foreground); opacity: 0.07 }
.line-chart .rule { stroke: var(--border) }
.line-chart .dashed { stroke: var(--muted-foreground); stroke-dasharray: 2 3 }
.line-chart .now { stroke: var(--foreground); stroke-width: 1.5 }
.on-drives { --swatch: #e5b13a; fill: var(--swatch) }
.on-road { --swatch: var(--alarm); fill: var(--swatch) }

.line-chart figcaption {
  display: flex;
  gap: 14px;
  margin-top: 2px;
}

.key { color: var(--muted-foreground); font-size: 0.82rem; white-space: nowrap }

.key::before {
  content: "";
  display: inline-block;
  width: 9px;
  height: 9px;
  margin-inline-end: 5px;
  border-radius: 2px;
  background: var(--swatch);
}

.goals { margin: 0; padding: 0; list-style: none }

.goals li {
  display: flex;
  align-items: center;
  gap: 8px;
  margin: 0;
  padding: 3px 0;
}

.goals small { margin-inline-start: 6px; color: var(--muted-foreground) }
.goals strong { margin-inline-start: auto; font-variant-numeric: tabular-nums; white-space: nowrap }
.star { display: inline-flex; color: var(--muted-foreground) }
.met .star { color: #c98a00 }
.met .star svg { fill: #f7c331 }

.controls { margin: 0; padding: 0; list-style: none }

.controls li {
  display: flex;
  align-items: center;
  gap: 6px;
  margin: 0;
  padding: 5px 2px;
  border-bottom: 1px solid var(--border);
}

.controls li > :first-child { flex: 1 }
.controls small { display: block; line-height: 1.2 }
.controls small:not(.warning) { color: var(--muted-foreground) }

.tab-body { flex: 1; min-height: 0; overflow-y: auto }
.hint { margin: 0 0 6px; color: var(--muted-foreground); font-size: 0.9rem }
.controls button { min-width: 5.5em }
.controls button[aria-pressed="true"] { background: var(--primary); color: var(--primary-foreground) }

.sections { margin-bottom: 8px }
.sections :is(td, th) { padding: 4px 8px; height: auto }
.sections .room { font-weight: 700 }
