.machine-tabs {
  display: grid;
  grid-template-columns: repeat(auto-fill, minmax(min(8.2rem, 31%), 1fr));
  gap: 0.4rem;
  margin: 0;
  padding: 0;
  overflow: visible;
  border: 0;
  box-shadow: none;
}

.machine-tabs :global([role=tab]) {
  display: flex;
  justify-content: start;
  gap: 0.45rem;
  min-width: 0;
  margin: 0;
  padding: 0.35rem 0.45rem;
  border: 1px solid var(--border);
  border-radius: 10px;
  background: var(--card);
  box-shadow: none;
}

.machine-tabs :global([aria-selected=true]) { border-color: var(--foreground); background: var(--accent) }

.thumb { flex: none; width: 2rem }
.summary { display: grid; line-height: 1.25; text-align: start }
.name { color: var(--foreground); font-size: 0.82rem; font-weight: 600 }
.state { color: var(--muted-foreground); font-size: 0.75rem; font-weight: 400 }
.paid { color: var(--jade) }
