.plan { outline: none }
.controls.steps li { align-items: start; gap: 2px; padding-block: 6px }
.controls.steps time { flex: 0 0 4.6em; font-weight: 600; font-variant-numeric: tabular-nums }
.controls.steps li > span { flex: 1 }
.controls.steps button { min-width: 0; flex: none }
.steps .past :is(time, .order) { color: var(--muted-foreground) }
.steps .skipped .order { text-decoration: line-through }

.plan-tools { --gap: 4px; margin-bottom: 6px }
.plan-tools > button { padding-inline: 7px }
.field-pair { display: grid; grid-template-columns: minmax(0, 2fr) minmax(0, 3fr); gap: 12px }
