.board {
  container-type: inline-size;
  display: grid;
  place-items: center;
  min-height: 14.5rem;
}

/* Every size follows from the width of one column, which shrinks as the balance grows. */
.columns-row {
  --width: clamp(15px, 100cqi / var(--columns) - 0.1px, 56px);
  display: flex;
  flex-wrap: wrap;
  justify-content: end;
  font: calc(var(--width) * 0.8 + 1px) / 1 var(--font-digits);
}

.column {
  display: grid;
  grid-template-rows: max(0.7em, 13px) 1.5em 1.25em 1.3em;
  width: var(--width);
}

.column > * {
  display: grid;
  place-items: center;
}

.carry {
  color: var(--copper);
  font-size: max(0.48em, 10px);
  font-weight: 700;
}

.tile {
  margin-inline: max(0.05em, 0.5px);
  border-radius: 0.16em;
  background: linear-gradient(#f6efdc, #d9cfb4);
  box-shadow: inset 0 -0.08em 0 #0003;
  color: #1c2220;
  font-weight: 700;
}

.carries .tile { background: linear-gradient(#ffb48c, #e9835a) }

.mirror { color: var(--silver) }
.signs { color: var(--muted-foreground) }
.signs .mirror { color: inherit }
.total { border-top: 1px solid var(--brass) }
.is-palindrome .total { color: var(--gold); font-weight: 700; text-shadow: 0 0 0.5em #e9bd5c80 }

.gap {
  flex-basis: 100%;
  min-height: 1.4rem;
  margin: 0;
  color: var(--muted-foreground);
  font: 0.8rem / 1.6rem var(--font-sans);
  text-align: center;
}
