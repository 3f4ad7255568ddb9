.lag { align-self: start }

svg { width: 100%; max-width: 26rem; overflow: visible }
rect { fill: var(--kind) }
.range { fill: var(--primary-text); opacity: 0.15 }
polyline { fill: none; stroke: var(--primary-text); stroke-width: 2; stroke-linejoin: round }
line { stroke: var(--primary-text); stroke-dasharray: 3 3 }
text { font-size: 11px; text-anchor: middle; fill: var(--muted-foreground) }

label { display: flex; justify-content: space-between; margin-bottom: -0.6rem }
input { width: 100% }

ul { max-height: 16rem; overflow: auto; margin: 0.5rem 0 0; padding: 0; list-style: none }
li { display: grid; justify-items: start; margin: 0.3rem 0 }
