.showcase { display: grid; justify-items: center; gap: 0.3rem; margin: 0 }

.mount {
  width: min(100%, 13rem);
  border-radius: 50%;
  box-shadow: 0 10px 28px #0009;
  transition: scale 300ms;
}

.struck { box-shadow: 0 0 40px #f0c86866; animation: strike 900ms cubic-bezier(0.2, 0.8, 0.3, 1) }

figcaption {
  position: relative;
  display: grid;
  margin: 0;
  color: var(--muted-foreground);
  font-size: 0.8rem;
  text-align: center;
  white-space: nowrap;
}

.figure { color: var(--foreground); font: 700 1rem / 1.4 var(--font-digits) }
.paid .figure { color: var(--gold) }
.paid strong { color: var(--jade) }

/* An animation only starts again when its name changes, so odd and even steps each have one. */
.step-0 { animation: stamp-even 220ms ease-out }
.step-1 { animation: stamp-odd 220ms ease-out }
@keyframes stamp-even { from { transform: scale(0.95) } }
@keyframes stamp-odd { from { transform: scale(0.95) } }

/* The coin turns over, and looks the same from behind. */
@keyframes strike {
  from { box-shadow: 0 0 120px 30px #f0c868aa; transform: scale(1.15) rotateY(360deg) }
}

@media (max-width: 44rem) {
  .showcase { grid-template-columns: 7.5rem minmax(0, 1fr); align-items: center }
  figcaption { white-space: normal }
  .figure { font-size: 0.95rem }
}

@media (prefers-reduced-motion: reduce) {
  .mount { animation: none }
}
