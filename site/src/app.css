.warehouse {
  display: grid;
  align-content: start;
  gap: 20px;
  max-width: 1400px;
  min-height: 100dvh;
  margin: 0 auto;
  padding: 18px 28px 20px;
  background: none;
}

main { display: grid; grid-template-columns: minmax(0, 1fr) 320px; gap: 28px }

/* The floor fits the window, and stays in sight if the panel beside it has to scroll. */
.floor {
  position: sticky;
  top: 8px;
  display: grid;
  grid-template-rows: 1fr auto;
  gap: 12px;
  height: clamp(260px, 100dvh - 100px, 860px);
}

.stage { --tallest: 100cqh; container-type: size; display: grid; place-items: center }

/* A board or a draft is as large as will fit, up to 170px a square, and keeps its shape. */
.stage > :global(svg) {
  display: block;
  width: min(100cqw, var(--tallest) * var(--aspect), 820px * var(--aspect), 1.7px * var(--units));
  border-radius: 16px;
  touch-action: none;
  user-select: none;
  -webkit-tap-highlight-color: transparent;
  box-shadow: 0 24px 60px #0009, 0 0 0 1px #ffffff14;
}

.loading { display: flex; align-items: center; gap: 10px; color: var(--prose); font-size: 1.1rem }

aside { display: flex; flex-direction: column; gap: 16px }

/* In an upright, narrow window the board goes between the scores and the buttons. */
@media (max-width: 640px), (max-width: 900px) and (orientation: portrait) {
  .warehouse { gap: 12px; padding: 10px 12px 20px }
  main { display: flex; flex-direction: column; gap: 10px }
  aside { display: contents }
  aside > :global(.briefing), aside > :global(.scoreboard) { order: -1 }
  .floor { position: static; gap: 8px; height: auto }
  .stage { --tallest: 52svh; container-type: inline-size }
  .loading { min-height: 40svh }

  /* The buttons below a draft stay where they are as it's resized. */
  .workshop .stage { --tallest: 100cqh; container-type: size; height: min(44svh, 80vw) }
  .workshop :global(.commentary) { min-height: 0 }
}
