.toolbar { display: flex; flex-wrap: wrap; gap: 0.25rem; align-items: center }
h2 { margin-right: auto; font-size: 1rem; font-variant-numeric: tabular-nums }
