.stars { display: inline-flex; gap: 2px }
.stars > span { display: inline-flex }

.sundays { display: grid; gap: 8px }

.sundays button {
  display: flex;
  align-items: center;
  justify-content: space-between;
  gap: 16px;
  padding: 10px 14px;
  border: 1px solid var(--border);
  border-radius: 10px;
  text-align: start;
}

.sundays button:hover { background: var(--accent) }
.sundays button > span:first-child { display: grid }
.sundays small { color: var(--muted-foreground) }

.report { text-align: center }
.report .stars { justify-content: center }
.report .stars svg { width: 44px; height: 44px }
.report h2 { font-size: 1.4rem }
.report .goals { text-align: start }
.report .comparison { margin-top: 12px }
.report .comparison strong { white-space: nowrap }
.report footer { justify-content: center }

.help { width: min(38rem, 100% - 2rem); max-width: none }
.help h2 { outline: none }
.tools { display: grid; grid-template-columns: auto 1fr; gap: 8px 16px }
.tools dt { margin: 0; color: var(--foreground); font-weight: 600 }
.tools dd { margin: 0 }
