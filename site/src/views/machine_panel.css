.panel > header .facts { margin-inline-end: auto }

.works {
  display: grid;
  grid-template-columns: 14rem minmax(0, 1fr);
  align-items: center;
  gap: 1rem;
}

@media (max-width: 44rem) {
  .works { grid-template-columns: minmax(0, 1fr); gap: 0 }
}

.beat {
  height: 3px;
  margin-block: 0.6rem 0.8rem;
  border-radius: 2px;
  background: var(--well);
}

/* It closes in from both sides, as a palindrome is read. */
.countdown {
  height: 100%;
  background: linear-gradient(90deg, var(--gold), var(--brass), var(--gold));
  animation: close-in linear forwards;
}

@keyframes close-in { to { transform: scaleX(0) } }
