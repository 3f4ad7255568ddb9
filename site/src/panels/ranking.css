ol { display: grid; gap: 0.55rem; margin: 0; padding: 0; list-style: none }
li { margin: 0 }

.panel .divider { margin-bottom: -0.45rem; padding-top: 0.5rem; border-top: 1px solid var(--border) }

.figures { display: flex; gap: 0.4rem; align-items: baseline; white-space: nowrap; font-variant-numeric: tabular-nums }
.figures span { font-weight: 550 }
.figures b { margin-left: auto; font-size: 1rem }
small { font-size: 0.72rem; color: var(--muted-foreground) }

.track { position: relative; height: 12px; margin-right: 4px; border-radius: 3px; background: var(--secondary) }
.bar { height: 100%; border-radius: 3px; background: var(--kind) }
.dot {
  position: absolute; top: 50%; width: 5px; height: 5px; translate: -50% -50%;
  border-radius: 50%; background: var(--foreground); box-shadow: 0 0 0 1px var(--background);
}

.panel hgroup .ends { margin-bottom: 0.3rem; font-size: 0.85rem; color: var(--foreground) }
