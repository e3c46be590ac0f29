header { display: flex; align-items: center; gap: 12px }
.logo { flex: none; width: 42px; height: 42px }
h1 { margin: 0 auto 0 0; font-size: 1.7rem; letter-spacing: 0.03em; text-transform: uppercase }
.total { display: inline-flex; align-items: center; gap: 3px; color: var(--safety) }
.total :global(svg) { fill: currentColor }
nav { display: flex; gap: 6px }
