.trouble {
  display: grid;
  justify-items: center;
  gap: 18px;
  max-width: 520px;
  margin: 12vh auto 0;
  text-align: center;
}
.trouble > :global(svg) { width: 64px; height: 64px; color: var(--safety) }
h2 { margin: 0 0 8px; font: 700 2.1rem/1.1 var(--font-heading) }
p { margin: 0; color: var(--prose); font-size: 1.05rem; line-height: 1.45 }
.row { justify-content: center }
button { min-height: 44px }
