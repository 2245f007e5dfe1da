.canvas { touch-action: pinch-zoom }
.square { cursor: crosshair }
.square:focus-visible { z-index: 1; outline: 3px solid var(--gold); outline-offset: -1px }
@media (hover: hover) { .square:hover { box-shadow: inset 0 0 0 2px var(--gold) } }
