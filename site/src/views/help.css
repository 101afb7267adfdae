.help { width: min(40rem, 100vw - 1.5rem); max-width: none }
h2 { font-family: var(--font-heading); outline: none }
p { color: var(--foreground); font-size: 0.92rem }
strong { color: var(--gold) }
footer { justify-content: space-between }
