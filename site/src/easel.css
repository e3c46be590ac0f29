.easel { cursor: crosshair; outline: none }

.cursor { display: none; fill: none; stroke: #fff; stroke-width: 6; pointer-events: none }
.easel:focus .cursor { display: block }
@media (hover: hover) { .easel:hover .cursor { display: block } }
