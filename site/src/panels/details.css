.details { gap: 0.4rem; padding-top: 0.6rem; min-height: 15rem }
header { display: flex; align-items: center; margin-right: -0.5rem }
header small { margin-right: auto; font-size: 0.78rem; color: var(--muted-foreground) }

.rate { margin: 0; font-size: 0.8rem; color: var(--muted-foreground) }
.rate b { font-size: 1.6rem; line-height: 1.2; color: var(--foreground) }

dl { display: block; margin: 0; font-size: 0.85rem; font-variant-numeric: tabular-nums }
dl div { display: flex; justify-content: space-between; padding: 0.15rem 0; border-top: 1px solid var(--border) }
dt { font-weight: 400; color: var(--muted-foreground) }
dd { margin: 0; font-weight: 600 }
