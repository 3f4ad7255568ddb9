#chart { display: block; width: 100%; height: 452px; overflow: visible; user-select: none; cursor: crosshair; touch-action: pan-y }
.caption { font-size: 12px; paint-order: stroke; stroke: var(--monitor); stroke-width: 5; fill: var(--muted-foreground) }
.caption tspan { font-weight: 650; fill: var(--foreground) }
