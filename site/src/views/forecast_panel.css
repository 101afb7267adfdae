.forecast { container-type: inline-size }

.panel > header .verdict { color: var(--foreground) }
.panel > header .verdict.found { color: var(--gold); font-weight: 600 }

/* The list keeps its height when a palindrome cuts it short, so nothing below it jumps. */
ol {
  min-height: calc(var(--rows) * 1.9rem);
  margin: 0;
  padding: 0;
  list-style: none;
}

li { margin: 0 }

.stage {
  display: grid;
  grid-template-columns: 2.4rem minmax(16.5rem, 1fr) minmax(3rem, 9rem) minmax(6rem, max-content) 7rem;
  align-items: center;
  gap: 0.75rem;
  width: 100%;
  min-height: 1.9rem;
  padding: 0 0.5rem;
  border-radius: 6px;
  font-size: 0.85rem;
  text-align: start;
}

.stage:hover { background: var(--accent) }
.stage:disabled { background: var(--well); color: inherit; cursor: default; opacity: 1 }

.when, .count { color: var(--muted-foreground); font-variant-numeric: tabular-nums; white-space: nowrap }
.digits { font: 1.05rem var(--font-digits); letter-spacing: 0.06em; text-align: center; white-space: nowrap }
.carries { color: var(--copper); font-weight: 700; text-decoration: overline }
.palindrome .digits, .palindrome .carries { color: var(--gold); font-weight: 700; text-decoration: none }

.bar { width: 100%; height: 14px; overflow: visible }
.track { fill: var(--muted) }
.fill { fill: var(--copper) }
.limit { stroke: var(--jade); stroke-width: 2; vector-effect: non-scaling-stroke }

.chances { display: flex; gap: 0.25rem }

.chance {
  padding: 0.05rem 0.5rem;
  border: 1px solid #f0c86870;
  border-radius: 1rem;
  color: var(--gold);
  font-size: 0.75rem;
  white-space: nowrap;
}

.pays {
  grid-column: 3 / -1;
  justify-self: start;
  background: var(--gold);
  color: var(--primary-foreground);
  font-weight: 600;
}

.key { margin: 0.5rem 0 0; color: var(--muted-foreground); font-size: 0.8rem }

.stubborn { color: var(--foreground) }

/* The panel's own width decides, since the shop takes some of a wide window. */
@container (max-width: 42rem) {
  ol { min-height: calc(var(--rows) * 2.9rem) }

  .stage {
    grid-template-columns: 2rem minmax(0, 1fr) minmax(5.2rem, max-content) 6.6rem;
    align-content: center;
    gap: 0 0.5rem;
    min-height: 2.9rem;
  }

  .when { grid-row: span 2 }
  .pays { grid-column: 2 / -1 }

  /* A full row of digits is a little under 15.5em wide, and the rest of its line takes 3.5rem. */
  .digits { grid-column: 2 / -1; font-size: min(1rem, (100cqi - 3.5rem) / 15.5); text-align: start }
}

/* On the smallest phones, the bar also needs the room below the row's name. */
@container (max-width: 20rem) {
  .when { grid-row: auto }
  .bar { grid-column: span 2 }
  .stage { column-gap: 0.25rem }
}
