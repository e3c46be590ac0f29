path { fill: none; stroke-linecap: round; stroke-linejoin: round }

/* A forecast waits for the crates to settle before it appears. */
.forecast { color: #fff; animation: appear 0.15s 0.2s backwards }
.forecast.faint { opacity: 0.55 }
.forecast.blocked { color: var(--bad) }
.outline, .dots { stroke-dasharray: 0.1 15.9; animation: march 0.55s linear 30 }
.outline { stroke: #0b0e16; stroke-width: 12 }
.dots { stroke: currentColor; stroke-width: 7.5 }
.blocked .outline, .blocked .dots { animation: none }
.tip, .rub { fill: currentColor; stroke: #0b0e16; stroke-width: 5; paint-order: stroke }
.rub { fill: #ffe98a }

.flash { --glow: #ffd75e; --run: calc(0.12s + var(--links) * var(--ripple)) }
.flash.blocked { --glow: var(--bad) }
.glow, .core {
  opacity: 0;
  stroke-dasharray: 1 2;
  animation: run var(--run) linear, fade calc(var(--run) + 0.4s) ease-in;
}
.glow { stroke: var(--glow); stroke-width: 26; stroke-opacity: 0.55 }
.core { stroke: color-mix(in srgb, var(--glow) 35%, white); stroke-width: 9 }

.sparks path {
  stroke: #ffe98a;
  stroke-width: 5;
  stroke-dasharray: 0.4 2;
  stroke-dashoffset: 0.5;
  animation: fly 0.45s calc(0.05s + var(--order) * var(--ripple)) ease-out;
}

.signpost path {
  fill: var(--good);
  stroke: #0b0e16;
  stroke-width: 5;
  paint-order: stroke;
  animation: nudge 1s calc(var(--order) * 0.1s) ease-in-out infinite;
}
.signpost.push path { scale: 1.45 }

@keyframes nudge { 50% { translate: 0 -6px } }
@keyframes appear { from { opacity: 0 } }
@keyframes march { to { stroke-dashoffset: -16 } }
@keyframes run { from { stroke-dashoffset: 1 } }
@keyframes fade { from { opacity: 1 } }
@keyframes fly { to { stroke-dashoffset: -1.1 } }
