small { color: var(--muted-foreground) }
.product { display: block }
