#overview { display: block; width: 100%; height: 36px; overflow: visible; cursor: grab; touch-action: pan-y }
.strip { fill: var(--kind) }
.skyline { fill: #59638a }
.frame { fill: #ffffff1c; stroke: #e6e9ff; stroke-width: 1.5; vector-effect: non-scaling-stroke }
