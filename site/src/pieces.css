.shadow { fill: #05070d; opacity: 0.45 }

.timber { fill: #d6a869; stroke: #6b4620; stroke-width: 2 }
.boards { fill: #ab7a42; stroke: #7c5429; stroke-width: 2 }
.seams { stroke: #8a5f30; stroke-width: 2 }
.brace { fill: #d6a869; stroke: #7c5429; stroke-width: 2; stroke-linejoin: round }
.nails { stroke: #6b4620; stroke-width: 4; stroke-linecap: round }

.wheeled { color: var(--clockwise); transition: color 0.3s 0.1s }
.wheeled.counterclockwise { color: var(--counterclockwise) }
.mirror { transition: transform 0.3s 0.1s }
.counterclockwise .mirror { transform: scaleX(-1) }
.casing { fill: currentColor; stroke: #10141e; stroke-width: 2 }
.well { fill: #121724 }
.arc { fill: none; stroke: currentColor; stroke-width: 5; stroke-linecap: round }
.barb { fill: currentColor }
.rotor { fill: none; stroke: currentColor; stroke-width: 3; animation: spin 1.3s linear infinite }

@keyframes spin { to { transform: rotate(360deg) } }

.boots { stroke: #10141e; stroke-width: 9; stroke-linecap: round }
.vest { fill: #b5e848 }
.reflectors { stroke: #f4f8ff; stroke-width: 4 }
.skin { fill: #e9b58c }
.hand { stroke: #8a5a38; stroke-width: 1.5 }
.hand, .glance { transition: transform 0.1s }
.eyes, .smile { fill: none; stroke: #2a1c14; stroke-width: 5; stroke-linecap: round }
.smile { stroke-width: 2.5 }
.helmet { fill: #f4f8ff }
.ridge { fill: #cdd6e8 }
