ul { margin: 0; padding: 0; list-style: none }

.shelf { margin: 0; padding-block: 0.7rem; border-top: 1px solid var(--border) }
.shelf:last-child { padding-bottom: 0 }

h3 { display: flex; align-items: center; gap: 0.45rem; margin: 0; font: 600 1rem var(--font-sans) }
.owned { margin-inline-start: auto; color: var(--muted-foreground); font-size: 0.8rem; font-weight: 400 }
.about, .note { margin: 0; color: var(--muted-foreground); font-size: 0.8rem }

/* Offers come and go with every press, so their space is always kept. */
.offers {
  display: grid;
  grid-template-columns: 1fr 1fr;
  gap: 0.5rem;
  min-height: 5.4rem;
  margin-top: 0.45rem;
}

.offers > .note, .saving {
  display: grid;
  align-content: center;
  gap: 0.4rem;
  padding: 0.5rem 0.7rem;
  border: 1px dashed var(--border);
  border-radius: 8px;
}

.saving { grid-column: 1 / -1 }
progress { width: 100%; height: 6px }

.offer {
  display: grid;
  align-content: start;
  justify-content: start;
  gap: 0;
  min-width: 0;
  padding: 0.4rem 0.7rem;
  border: 1px solid #48706a;
  border-radius: 8px;
  background: var(--muted);
  font-size: 0.8rem;
  line-height: 1.35;
  text-align: start;
  white-space: normal;
}

.offer:hover { border-color: var(--foreground); background: var(--accent) }
.offer strong { font-size: 0.9rem }
.figure { font-family: var(--font-digits) }
.leads { color: var(--muted-foreground) }

.pays { border-color: var(--gold); background: #f0c8681c; box-shadow: 0 0 14px #f0c86826 }
.pays:hover { background: #f0c86833 }
.pays .figure, .pays .leads { color: var(--gold) }
