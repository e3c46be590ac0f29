.result {
  display: grid;
  grid-template-columns: minmax(0, 1fr);
  gap: 8px;
  padding: 16px;
  border: 1px solid var(--good);
  border-radius: 14px;
  background: color-mix(in srgb, var(--good) 9%, var(--panel));
  animation: rise 0.35s 0.25s backwards;
}
.result header {
  display: flex;
  align-items: center;
  justify-content: space-between;
  font-size: 1.6rem;
}
h3 { margin: 0; color: var(--good); font: 700 1.6rem/1.1 var(--font-heading) }
p { margin: 0 }
button.primary { min-height: 44px; margin-top: 4px; font-weight: 700 }
.onward { overflow: hidden; text-overflow: ellipsis }

.stars { display: inline-flex; gap: 0.08em; color: #465069 }
.stars span { display: flex }
.stars :global(svg) { width: 1em; height: 1em; fill: currentColor }
.earned { color: var(--safety) }
.result .earned { animation: pop 0.4s calc(0.35s + var(--order) * 0.16s) backwards }

/* A contrast theme gives every star the same color, so there one that isn't earned is hollow. */
@media (forced-colors: active) { .stars span:not(.earned) :global(svg) { fill: none } }

@keyframes rise { from { opacity: 0; translate: 0 10px } }
@keyframes pop { from { scale: 0; rotate: -120deg } 70% { scale: 1.35 } }
