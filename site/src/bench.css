.brushes { display: grid; grid-template-columns: repeat(4, minmax(0, 1fr)); gap: 6px }
.brushes button {
  display: grid;
  justify-items: center;
  gap: 4px;
  padding: 7px 0 5px;
  border: 1px solid var(--line);
  border-radius: 10px;
  background: var(--panel);
  color: var(--prose);
  font-size: 0.75rem;
}
.brushes button:hover { background: var(--raised) }
.brushes button[aria-pressed="true"] {
  border-color: var(--safety);
  box-shadow: 0 0 0 1px var(--safety);
  color: var(--safety);
}
.brushes svg { width: min(40px, 84%); height: auto; border-radius: 6px; background: #2b3345 }
.brushes .wall { background: #59657f }

.sizes { display: grid; grid-template-columns: 1fr 1fr; gap: 8px }
.stepper {
  display: flex;
  align-items: center;
  justify-content: space-between;
  padding: 2px 4px;
  border: 1px solid var(--line);
  border-radius: 10px;
  background: var(--panel);
}
.stepper p { display: grid; margin: 0; text-align: center }
.stepper small { color: var(--faint); font-size: 0.72rem; line-height: 1.3 }
output { font: 700 1.35rem/1.1 var(--font-heading) }

.draft-tools, .try-and-check { display: grid; grid-auto-columns: minmax(0, 1fr); grid-auto-flow: column; gap: 6px }
.draft-tools :global(button) { flex-direction: column; gap: 2px; min-height: 54px; padding-inline: 4px; font-size: 0.78rem }

.try-and-check button { min-height: 44px; font-weight: 700 }

.keys { margin: 0 }
@media (hover: none) { .keys { display: none } }

@media (max-width: 640px), (max-width: 900px) and (orientation: portrait) {
  .brushes { grid-template-columns: repeat(7, minmax(0, 1fr)); gap: 4px }
  .brushes button { font-size: 0.68rem }
}
