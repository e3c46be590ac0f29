.help { width: min(780px, 100vw - 20px); max-width: none }
.help p { color: var(--prose) }
.help :global(dl.shortcuts) {
  display: grid;
  grid-template-columns: repeat(auto-fill, minmax(210px, 1fr));
  gap: 0 24px;
}

.rules { display: grid; grid-template-columns: repeat(3, 1fr); gap: 18px }
figure { display: grid; align-content: start; gap: 8px; margin: 0 }
figure :global(svg) { width: 100%; border-radius: 10px }
figcaption { color: var(--prose); font-size: 0.85rem }
figcaption strong { display: block; color: var(--foreground); font-size: 0.95rem }

.legend { display: grid; gap: 8px }
.legend p { margin: 0 }
.kind { display: flex; align-items: center; gap: 12px; color: var(--prose); font-size: 0.95rem }
.kind svg { width: 40px; height: 40px }
.right { color: var(--clockwise) }
.left { color: var(--counterclockwise) }

@media (hover: none) { .keys { display: none } }
@media (max-width: 600px) { .rules { grid-template-columns: 1fr 1fr; gap: 14px } }
