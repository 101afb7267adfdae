ul { margin: 0; padding: 0; list-style: none }

li {
  display: grid;
  grid-template-columns: minmax(0, 1fr) 6rem;
  align-items: center;
  gap: 0.75rem;
  margin: 0;
  padding-block: 0.55rem;
  border-top: 1px solid var(--border);
}

li:last-child { padding-bottom: 0 }

h3 { display: flex; flex-wrap: wrap; align-items: baseline; gap: 0 0.5rem; margin: 0; font: 600 1rem var(--font-sans) }
.effect { color: var(--jade); font-size: 0.8rem; font-weight: 400 }
li p, .done { margin: 0; color: var(--muted-foreground); font-size: 0.8rem }
.done { text-align: center }

button { padding-inline: 0.4rem }
button:enabled { border-color: var(--jade); background: #6fe3c41f; color: var(--jade) }
button:enabled:hover { background: #6fe3c438 }
