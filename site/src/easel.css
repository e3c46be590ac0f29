.easel { cursor: crosshair; outline: none }

/* A touch that began on a piece would go unheard, since painting over the piece removes it. */
@media (any-pointer: coarse) { .easel > :global(*) { pointer-events: none } }

.cursor { display: none; fill: none; stroke: #fff; stroke-width: 6; pointer-events: none }
.easel:focus .cursor { display: block }
@media (hover: hover) { .easel:hover .cursor { display: block } }
