.struck {
  display: flex;
  align-items: center;
  justify-content: start;
  gap: 0.6rem;
  color: var(--gold);
  font: 700 0.9rem var(--font-digits);
  white-space: nowrap;
}

.struck:hover { text-decoration: underline }
.thumb { flex: none; width: 2rem }

.large { width: min(20rem, 45vh, 100%); margin-inline: auto; border-radius: 50%; box-shadow: 0 0 40px #f0c86844 }
.story { margin-block: 1rem 0.5rem; text-align: center }

/* The table takes the color of the page, and here it stands on a panel. */
.ledger :global(:is(th, td)) { background: var(--card) }
.pages { margin-top: 0.6rem }

/* Six columns don't fit a phone, so a row has its palindrome and gems above the other four. */
@media (max-width: 44rem) {
  .ledger :global(:is(table, thead, tbody)) { display: block }

  .ledger :global(tr) {
    display: grid;
    grid-template-columns: minmax(0, 1fr) 5.2rem 4rem 4rem;
    align-items: center;
    padding-block: 0.3rem;
    border-bottom: 1px solid var(--border);
  }

  .ledger :global(:is(th, td)) {
    width: auto;
    min-width: 0;
    height: auto;
    padding: 0.1rem 0.2rem;
    border: 0;
    box-shadow: none;
    color: var(--muted-foreground);
    font-size: 0.8rem;
    white-space: normal;
    overflow-wrap: anywhere;
  }

  .ledger :global(tr > :first-child) { grid-area: 1 / 1 / 2 / -1 }
  .ledger :global(tr > :nth-child(6)) { grid-area: 1 / 1 / 2 / -1; justify-self: end }
  .ledger :global(td:nth-child(6)) { color: var(--jade); font-size: 0.9rem }
}
