.help { width: min(38rem, 100vw - 1rem); max-width: none }
li { margin-block: 0.5rem }
h3 { margin: 1rem 0 0.25rem }
