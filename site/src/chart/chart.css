#chart { display: block; width: 100%; height: 452px; overflow: visible; user-select: none; cursor: crosshair; touch-action: pan-y }
.caption { font-size: 12px; fill: var(--muted-foreground) }
.caption tspan { font-weight: 650; fill: var(--foreground) }
