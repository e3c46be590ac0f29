/* It shares the kicker's line, so that nothing moves when a room is first cleared. */
.best {
  position: absolute;
  top: 0;
  right: 0;
  display: flex;
  align-items: center;
  gap: 6px;
  margin: 0;
  color: var(--faint);
  font-size: 0.8rem;
}

.scoreboard {
  display: grid;
  grid-template-columns: none;
  grid-auto-columns: 1fr;
  grid-auto-flow: column;
  gap: 0;
  margin: 0;
  padding: 12px 4px;
  border: 1px solid var(--line);
  border-radius: 14px;
  background: var(--panel);
  text-align: center;
}
.scoreboard div + div { border-left: 1px solid var(--line) }
dt { color: var(--faint); font-size: 0.75rem }
dd { margin: 0; font: 700 1.8rem/1.2 var(--font-heading); font-variant-numeric: tabular-nums }
dd small { color: var(--faint); font-size: 1rem }
.count dd { color: var(--safety) }
.count.over dd { color: var(--bad) }

.for-touch { display: none }
@media (hover: none) {
  .for-touch { display: inline }
  .for-keys { display: none }
}

.aside { color: var(--good) }

.tools { display: grid; grid-template-columns: repeat(6, 1fr); gap: 8px }
.tools :global(button) { grid-column: span 2; min-height: 42px; padding-inline: 6px }
.tools .aid { grid-column: span 3 }
.tools .back { grid-column: span 6 }

.room-tools { display: flex; flex-wrap: wrap; gap: 6px }
.room-tools button { flex: auto; padding-inline: 8px; box-shadow: inset 0 0 0 1px var(--line) }

@media (max-width: 640px) {
  .scoreboard { padding: 6px 2px }
  dd { font-size: 1.4rem }
  .tools { grid-template-columns: repeat(5, 1fr); gap: 6px }
  .tools :global(button), .tools .aid {
    grid-column: auto;
    flex-direction: column;
    gap: 2px;
    min-height: 54px;
    font-size: 0.78rem;
  }
  .tools .back { grid-column: span 2 }
}
