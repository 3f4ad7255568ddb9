.totals { display: flex; flex-wrap: wrap; gap: 0.5rem 2.5rem; margin: 0 }
.totals div { position: relative; display: flex; flex-direction: column-reverse; justify-content: flex-end }
dd { margin: 0; font-size: 1.5rem; font-weight: 650; line-height: 1.2; font-variant-numeric: tabular-nums }
dt { font-size: 0.8rem; font-weight: 400; color: var(--muted-foreground) }

.equals::before, .plus::before {
  position: absolute; top: 0.1rem; left: -1.7rem; font-size: 1.1rem; color: var(--muted-foreground);
}
.equals::before { content: "=" }
.plus::before { content: "+" }
.apart dd { color: var(--primary-text) }

@media (max-width: 700px) {
  .totals { flex-wrap: nowrap; column-gap: 1.5rem }
  .equals::before, .plus::before { top: -0.1rem; left: -1.4rem }
  dd { font-size: 1.2rem; white-space: nowrap }
  dt { font-size: 0.72rem; line-height: 1.25 }
}
