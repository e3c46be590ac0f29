.my-rooms { display: grid; gap: 14px; outline: none }
p { margin: 0; color: var(--prose) }
ul { display: grid; gap: 8px; margin: 0; padding: 0; list-style: none }

li {
  display: grid;
  grid-template-columns: minmax(0, 1fr) auto;
  align-items: center;
  padding-right: 8px;
  border: 1px solid var(--line);
  border-radius: 10px;
  background: var(--night);
}
li:has(.open:hover) { background: var(--line) }
li[aria-current] { border-color: var(--safety); box-shadow: 0 0 0 1px var(--safety) }

.open { display: flex; align-items: center; justify-content: start; gap: 14px; padding: 8px; text-align: start }
.about { display: grid; justify-items: start; gap: 2px; min-width: 0 }
strong { font: 700 1.25rem/1.15 var(--font-heading); white-space: pre-wrap; overflow-wrap: anywhere }
small { display: flex; flex-wrap: wrap; align-items: center; gap: 0 8px; color: var(--faint) }

.thumbnail { flex: none; width: 72px; height: 60px; border-radius: 6px; background: #59657f }
rect { fill: #272e3f; shape-rendering: crispEdges }
.on-pad { fill: #8a712b }
[data-square^="keeper"] { fill: #b5e848 }
[data-square^="plain"] { fill: #d6a869 }
[data-square^="clockwise"] { fill: var(--clockwise) }
[data-square^="counterclockwise"] { fill: var(--counterclockwise) }
