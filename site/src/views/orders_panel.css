.orders { margin-top: 0.7rem; padding-top: 0.6rem; border-top: 1px solid var(--border) }

header { display: flex; align-items: center; justify-content: space-between; gap: 1rem }
h3 { margin: 0; font: 600 1rem var(--font-sans) }

ul, p { margin: 0; color: var(--muted-foreground); font-size: 0.82rem; overflow-wrap: anywhere }
ul { padding-inline-start: 1.1rem }
li { margin: 0 }

/* It keeps its room while it's empty, so that the forecast below stays still. */
.next { min-height: 1lh; margin-top: 0.2rem; color: var(--foreground); font-weight: 600 }

@media (max-width: 44rem) {
  .next { min-height: 2lh }
  header { margin-bottom: 0.3rem }
  header button { min-height: 2.75rem }
}
