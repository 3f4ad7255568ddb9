.paste { width: min(62rem, 100vw - 1rem); max-width: none }
form { max-width: none }
.lists { display: grid; grid-template-columns: repeat(auto-fit, minmax(min(20rem, 100%), 1fr)); gap: 1.25rem }

.list-field {
  --code-min-height: 15rem; --code-max-height: 15rem;
  display: grid; grid-template-columns: minmax(0, 1fr); gap: 0.5rem; align-content: start;
}
.list-field header { display: flex; align-items: center; justify-content: space-between }
small { color: var(--muted-foreground) }
.problems p { margin: 0; font-size: 0.85rem }
.aside { margin-right: auto }
