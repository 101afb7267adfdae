.panel > header .facts { margin-inline-end: auto }

.works {
  display: grid;
  grid-template-columns: 14rem minmax(0, 1fr);
  align-items: center;
  gap: 1rem;
}

.beat {
  height: 3px;
  margin-block: 0.6rem 0.8rem;
  border-radius: 2px;
  background: var(--well);
}

/* It closes in from both sides, as a palindrome is read. */
.countdown {
  height: 100%;
  background: linear-gradient(90deg, var(--gold), var(--brass), var(--gold));
  animation: close-in linear forwards;
}

@keyframes close-in { to { transform: scaleX(0) } }

/* On a phone the sum changes height, so it goes below the buttons, which have to stay still. */
@media (max-width: 44rem) {
  .machine { display: grid; grid-template-columns: minmax(0, 1fr) }
  .works { display: contents }
  .works :global(.board) { order: 1; margin-top: 0.5rem }
  .panel > header .facts { order: 1; flex-basis: 100%; font-size: 0.78rem }
}
