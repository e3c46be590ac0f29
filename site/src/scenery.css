.masonry { fill: #59657f }
.mortar { stroke: #4d5871; stroke-width: 2 }
.concrete { fill: #272e3f; stroke: #1e2433; stroke-width: 2 }
.shaded .concrete { fill: #2b3345 }

/* A tile also draws the edges of its walls, which lie outside its square. */
.tile > :not(.concrete) { pointer-events: none }
@media (hover: hover) { .tile:hover .concrete { fill: #364057 } }

.shadow { fill: #0a0d16; opacity: 0.32 }
.wall-face { fill: #3a4359 }
.wall-stripes { fill: #c9a233; opacity: 0.75 }
.wall-edge { stroke: #7d8aa6; stroke-width: 3 }

.pad { color: var(--safety); transition: color 0.25s 0.15s }
.pad.filled { color: var(--good) }
.pad rect { fill: currentColor; fill-opacity: 0.12; stroke: currentColor; stroke-width: 4 }
.pad:not(.filled) rect { stroke-dasharray: 13 8.2 }
.pad path { fill: currentColor; opacity: 0.85 }
