/* The slider overhangs by half a thumb, so that the thumb lines up with the playhead. */
input { width: calc(100% + 16px); max-width: none; min-height: 1.25rem; height: 1.25rem; margin: -0.5rem -8px -0.25rem }

.readout { min-height: 4.1rem; font-size: 0.85rem; font-variant-numeric: tabular-nums }
p { margin: 0 0 0.15rem }
strong { margin-right: 0.25rem }
ul { display: flex; flex-wrap: wrap; gap: 0 1rem; margin: 0; padding: 0; list-style: none }
li { margin: 0; color: var(--muted-foreground) }
b { color: var(--foreground) }
