.toolbar { display: flex; flex-wrap: wrap; gap: 0.25rem; align-items: center }
select { width: auto; max-width: 11rem; min-height: 1.9rem; padding-block: 0; margin-right: 0.5rem }
h2 { margin-right: auto; font-size: 1rem; font-variant-numeric: tabular-nums }

@media (max-width: 480px) {
  h2 { width: 100% }
  select { margin-right: auto }
}
