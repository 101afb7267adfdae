.board {
  container-type: inline-size;
  display: grid;
  place-items: center;
  min-height: 14.5rem;
}

/* Every size follows from the width of one column, which shrinks as the balance grows. */
.columns-row {
  --width: clamp(15px, 100cqi / var(--columns) - 0.1px, var(--widest, 56px));
  display: flex;
  flex-wrap: wrap;
  justify-content: end;
  font: calc(var(--width) * 0.8 + 1px) / 1 var(--font-digits);
}

.folded .columns-row { --widest: 25px; max-width: calc(var(--width) * var(--columns) + 1px) }

.column {
  display: grid;
  grid-template-rows: max(0.7em, 13px) 1.5em 1.25em 1.3em;
  width: var(--width);
}

.column > * {
  display: grid;
  place-items: center;
}

.carry, .hint {
  color: var(--copper);
  font-size: max(0.48em, 10px);
  font-weight: 700;
}

.hint { color: var(--muted-foreground); font-weight: 400; letter-spacing: -0.1em }
.better { color: var(--jade); font-weight: 700 }
.best { color: var(--gold) }

.tile {
  width: auto;
  min-width: 0;
  min-height: 0;
  padding: 0;
  margin-inline: max(0.05em, 0.5px);
  border-radius: 0.16em;
  background: linear-gradient(#f6efdc, #d9cfb4);
  box-shadow: inset 0 -0.08em 0 #0003;
  color: #1c2220;
  font: inherit;
  font-weight: 700;
  transition: translate 120ms;
}

.tile:disabled { cursor: default; opacity: 1 }
.picking .tile:disabled { opacity: 0.4 }
.tile:enabled:hover { translate: 0 -0.06em }
.tile[aria-pressed=true] { outline: 2px solid var(--jade); outline-offset: 1px; translate: 0 -0.2em }

.carries .tile { background: linear-gradient(#ffb48c, #e9835a) }

.mirror { color: var(--silver) }
.signs { color: var(--muted-foreground) }
.signs .mirror { color: inherit }
.total { border-top: 1px solid var(--brass) }
.is-palindrome .total { color: var(--gold); font-weight: 700; text-shadow: 0 0 0.5em #e9bd5c80 }

.gap {
  flex-basis: 100%;
  min-height: 1.4rem;
  margin: 0;
  color: var(--muted-foreground);
  font: 0.8rem / 1.6rem var(--font-sans);
  text-align: center;
}

@media (max-width: 44rem) {
  .board { min-height: 0 }
}
