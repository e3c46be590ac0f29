.transcript { width: min(480px, 100vw - 20px); max-width: none }
textarea { min-height: 8em; max-height: 45dvh; font: 1.05rem/1.25 ui-monospace, monospace; letter-spacing: 0.4em; font-variant-ligatures: none; white-space: pre }
ul { display: flex; flex-wrap: wrap; gap: 6px 14px; margin: 0; padding: 0; color: var(--prose); font-size: 0.85rem; list-style: none }
li { margin: 0 }
code { margin-right: 5px; color: var(--safety) }
