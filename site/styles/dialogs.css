.stars { display: inline-flex; gap: 2px }
.stars > span { display: inline-flex }

.sundays { display: grid; gap: 8px }

.sundays button {
  display: flex;
  align-items: center;
  justify-content: space-between;
  gap: 16px;
  padding: 10px 14px;
  border: 1px solid var(--border);
  border-radius: 10px;
  text-align: start;
}

.sundays button:hover { background: var(--accent) }
.sundays button > span:first-child { display: grid }
.sundays small { color: var(--muted-foreground) }

.report { text-align: center }
.report .stars { justify-content: center }
.report .stars svg { width: 44px; height: 44px }
.report h2 { font-size: 1.4rem }
.report .goals { text-align: start }
.report footer { justify-content: center }
