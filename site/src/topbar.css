/* It wraps as a last resort, since a bar that didn't fit would stretch the whole page. */
header { display: flex; flex-wrap: wrap; align-items: center; gap: 12px }
.logo { flex: none; width: 42px; height: 42px }
h1 { flex: 1; margin: 0; font-size: 1.7rem; letter-spacing: 0.03em; text-transform: uppercase }
.total { display: inline-flex; align-items: center; gap: 3px; color: var(--safety) }
.total :global(svg) { fill: currentColor }
nav { display: flex; gap: 6px }

@media (max-width: 720px) {
  header { gap: 6px }
  .logo { width: 32px; height: 32px }
  h1 { font-size: 0.9rem; line-height: 1.05 }
}

/* The picker does their job where there's no room for the arrows. */
@media (max-width: 540px) { nav .icon { display: none } }
@media (max-width: 420px) { .logo { display: none } }
@media (max-width: 350px) { h1 { font-size: 0.7rem } }
