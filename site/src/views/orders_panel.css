.orders { margin-top: 0.7rem; padding-top: 0.6rem; border-top: 1px solid var(--border) }

header { display: flex; align-items: center; justify-content: space-between; gap: 1rem }
h3 { margin: 0; font: 600 1rem var(--font-sans) }

ul, p { margin: 0; color: var(--muted-foreground); font-size: 0.82rem; overflow-wrap: anywhere }
ul { padding-inline-start: 1.1rem }
li { margin: 0 }

/* On a phone, the orders follow the sum. */
@media (max-width: 44rem) {
  .orders { order: 2 }
  header button { min-height: 2.75rem }
}
