.struck {
  display: flex;
  align-items: center;
  justify-content: start;
  gap: 0.6rem;
  color: var(--gold);
  font: 700 0.9rem var(--font-digits);
  white-space: nowrap;
}

.struck:hover { text-decoration: underline }
.thumb { flex: none; width: 2rem }

.large { width: min(20rem, 45vh, 100%); margin-inline: auto; border-radius: 50%; box-shadow: 0 0 40px #f0c86844 }
.story { margin-block: 1rem 0.5rem; text-align: center }

/* The table takes the color of the page, and here it stands on a panel. */
.ledger :global(:is(th, td)) { background: var(--card) }
.pages { margin-top: 0.6rem }
