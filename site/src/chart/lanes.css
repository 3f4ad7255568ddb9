text { font-size: 11.5px; fill: var(--muted-foreground); font-variant-numeric: tabular-nums }
.gridline { stroke: #ffffff14 }
.scale { text-anchor: end }

.show rect { fill: #2b3350; stroke: var(--monitor) }
.show text { fill: var(--foreground); font-weight: 600 }

.pitch rect, .credited rect { fill: var(--kind); stroke: var(--monitor); stroke-width: 0.75 }
.pitch text { fill: #0d1120; font-weight: 500 }
.credited text { text-anchor: middle; font-size: 11px; fill: var(--foreground) }
.ribbon { fill: var(--kind); opacity: 0.34 }
.received { fill: var(--kind); stroke: var(--monitor); stroke-width: 0.4 }

.faded { opacity: 0.25 }
.sellout text { text-anchor: middle; font-weight: 600; fill: var(--foreground) }
.unlisted rect { fill: #ffffff14; stroke: #ffffff59; stroke-dasharray: 3 3 }
.unlisted text { text-anchor: middle; dominant-baseline: central; font-style: italic; fill: var(--foreground) }
.thread { fill: none; stroke: #fff; stroke-linecap: round; opacity: 0.9 }
.playhead { stroke: #fff; stroke-width: 1.25 }
