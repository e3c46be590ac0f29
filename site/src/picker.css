.picker { width: min(680px, 100vw - 20px); max-width: none; margin-top: min(6vh, 80px) }
.picker > :global(header) { flex-wrap: nowrap; gap: 6px }
.to-workshop { flex: none; margin-left: auto }
.shelf { display: grid; gap: 14px }
p {
  display: flex;
  justify-content: space-between;
  align-items: start;
  gap: 12px;
  margin: 0;
  color: var(--prose);
}
.badge { flex: none }

.doors { display: grid; grid-template-columns: repeat(6, minmax(0, 1fr)); gap: 8px }
.door {
  display: grid;
  justify-items: center;
  gap: 2px;
  padding: 9px 0 11px;
  border: 1px solid var(--line);
  border-radius: 10px;
  background: var(--night);
}
.door:hover { background: var(--line) }
.door.done { border-color: color-mix(in srgb, var(--good) 55%, transparent) }
.door[aria-current] { border-color: var(--safety); box-shadow: 0 0 0 1px var(--safety) }
strong { font: 700 1.4rem var(--font-heading) }

footer { display: flex; flex-wrap: wrap; gap: 8px }
footer :last-child { margin-left: auto }

.picker :global([role="tablist"]) { flex-wrap: wrap; row-gap: 0 }

@media (max-width: 520px) {
  .doors { grid-template-columns: repeat(4, minmax(0, 1fr)) }
  .door { padding: 5px 0 8px }
}
