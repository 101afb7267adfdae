.controls {
  display: flex;
  flex-wrap: wrap;
  align-items: center;
  gap: 0.5rem;
}

.controls button { min-height: 2.75rem; touch-action: manipulation }
.press { min-width: 8rem; font-size: 1.05rem }
.motor { min-width: 6rem }

.absorb:enabled { border-color: var(--gold); box-shadow: 0 0 14px #f0c86833; color: var(--gold) }

.notes { display: grid; flex: 1 1 20rem; align-content: center; min-height: 2.75rem; padding-inline-start: 0.4rem }
.notes p { margin: 0; color: var(--muted-foreground); font-size: 0.82rem }
.notes .ready { color: var(--gold) }

.foreman { margin-inline: 0.3rem; font-size: 0.9rem }

@media (max-width: 44rem) {
  .controls button { flex: 1; min-width: 0; padding-inline: 0.4rem }
  .foreman { flex-basis: 100% }
}
