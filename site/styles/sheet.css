/* The sheet is black on white, on the screen as on paper. */
.handout { width: min(50rem, 100% - 1rem); max-width: none; background: white; color: black }
.handout :is(h2, h3, p, dt, dd, figcaption) { color: black }
.handout > * { margin: 0 0 6px }
.handout header { display: flex; flex-wrap: wrap; align-items: center; gap: 8px }
.handout h2 { flex: 1 1 20rem; margin: 0; font-size: 1.5em }
.handout h3 { margin: 12px 0 4px; font-size: 1.15em; break-after: avoid }

.handout .figures { display: flex; flex-wrap: wrap; gap: 4px 32px }
.handout .figures :is(dt, dd) { margin: 0 }
.handout .figures dd { font-weight: 700 }

.handout ol { margin: 0 0 6px; padding: 0; list-style: none }
.handout li { display: flex; margin: 0; padding: 3px 0; border-bottom: 0.5px solid; break-inside: avoid }
.handout time { flex: 0 0 4.8em; font-weight: 700; font-variant-numeric: tabular-nums }
.rosters { display: grid; grid-template-columns: repeat(auto-fill, minmax(11em, 1fr)); gap: 0 12px }
.rosters section { break-inside: avoid }

.setup { break-inside: avoid }
.setup svg { display: block; width: 100%; max-width: 150mm; margin-inline: auto }
.setup figcaption { font-size: 0.9em }
.setup text { fill: black; font-size: 22px; text-anchor: middle }
.setup .before { text-anchor: start }
.setup .after { text-anchor: end }
.setup .outline { fill: none; stroke: black; stroke-width: 2 }
.setup .edges { stroke: black; stroke-width: 34; stroke-linecap: square }
.setup .surface { stroke: white; stroke-width: 30; stroke-linecap: square }
.setup .band { stroke: black; stroke-width: 32; stroke-linecap: round }
.setup .chevron { fill: none; stroke: black; stroke-width: 2.5 }
.setup .turned .chevron { stroke: white; stroke-width: 4 }
.setup .emergency-lane path { fill: none; stroke-width: 5 }
.setup .emergency-lane .blank { stroke: white }
.setup .emergency-lane .dashes { stroke: black; stroke-dasharray: 14 7 }
.setup .emergency-lane text { font-weight: 700 }
.setup .crossing { stroke: black; stroke-width: 16; stroke-dasharray: 3 3.5 }
.setup :is(.cone-mark rect, .number circle) { fill: white; stroke: black; stroke-width: 2.5 }
.setup .number text { font-size: 24px; font-weight: 700 }

@media print {
  :root:has(.handout), body:has(.handout) { background: white; color-scheme: light }
  .console:has(.handout) { display: block; height: auto; padding: 0 }
  .console:has(.handout) > :not(.handout), .handout button { display: none }
  .handout { position: static; width: auto; padding: 0; font-size: 11pt; animation: none; transition: none }
}
