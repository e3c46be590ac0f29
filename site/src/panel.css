.briefing { display: grid; gap: 4px }
.briefing > * { margin: 0 }
.kicker { color: var(--safety); font-size: 0.78rem; font-weight: 700; letter-spacing: 0.12em; text-transform: uppercase }
h2 { font: 700 2.3rem/1.1 var(--font-heading) }
.advice { padding-top: 4px; color: #c3cbdc; font-size: 0.98rem; line-height: 1.45 }

.best { display: flex; align-items: center; gap: 8px; padding-top: 4px; color: #9aa5bd }

.scoreboard {
  display: grid;
  grid-template-columns: repeat(4, 1fr);
  gap: 0;
  margin: 0;
  padding: 12px 4px;
  border: 1px solid var(--line);
  border-radius: 14px;
  background: var(--panel);
  text-align: center;
}
.scoreboard div + div { border-left: 1px solid var(--line) }
dt { color: #9aa5bd; font-size: 0.75rem }
dd { margin: 0; font: 700 1.8rem/1.2 var(--font-heading); font-variant-numeric: tabular-nums }
dd small { color: #9aa5bd; font-size: 1rem }
.count dd { color: var(--safety) }
.count.over dd { color: var(--bad) }

/* It keeps its height when it's empty, so that nothing jumps as it comes and goes. */
.commentary { min-height: 1.5em; margin: 0; color: #c3cbdc; font-size: 0.98rem; text-align: center }
.aside { color: var(--good) }

.tools { display: grid; grid-template-columns: repeat(6, 1fr); gap: 8px }
.tools button { grid-column: span 2; min-height: 42px; padding-inline: 6px }
.tools .help { grid-column: span 3 }
