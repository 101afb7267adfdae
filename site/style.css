@import "stet/look";

@palette { color: #e9bd5c }

/* Each color means one thing: gold is a palindrome, copper a carry, and jade a gem. */
:root {
  --gold: #f0c868;
  --copper: #f79a6e;
  --jade: #6fe3c4;
  --silver: #9fb8bd;
  --brass: #8a7440;
  --well: #0a1413;
  --font-heading: "Iowan Old Style", "Palatino Linotype", Palatino, Georgia, serif;
  --font-digits: ui-monospace, "SF Mono", Menlo, Consolas, "Liberation Mono", monospace;
  --radius: 10px;
}

/* The page is always dark, and these turn the look's dark grays to green baize. */
:root:has(.dark) {
  --background: #0b1716;
  --card: #122220;
  --popover: #172b28;
  --muted: #1a302d;
  --accent: #203a36;
  --secondary: #223c38;
  --border: #28423e;
  --foreground: #f1ebdb;
  --muted-foreground: #a3b5b0;
  --primary: #f0c868;
  --primary-foreground: #241a05;
  color-scheme: dark;
}

body {
  background: radial-gradient(70rem 34rem at 50% -8rem, #1d3d37, transparent) no-repeat var(--background);
}

.page {
  max-width: 82rem;
  margin-inline: auto;
  padding: 0.75rem clamp(0.6rem, 2vw, 1.5rem) 3rem;
  background: none;
}

.masthead {
  display: flex;
  flex-wrap: wrap;
  align-items: center;
  gap: 0.25rem 0.5rem;
  margin-bottom: 0.75rem;
}

h1 {
  margin: 0 auto 0 0;
  color: var(--gold);
  font-size: clamp(1.3rem, 4vw, 1.9rem);
  font-weight: 500;
  letter-spacing: 0.02em;
}

.gems {
  display: flex;
  align-items: center;
  gap: 0.4em;
  margin: 0;
  padding: 0.3em 0.9em;
  border: 1px solid #6fe3c440;
  border-radius: 2em;
  background: #6fe3c414;
  color: var(--jade);
  font-size: 1.1rem;
  font-variant-numeric: tabular-nums;
  font-weight: 600;
}

.panel {
  min-width: 0;
  padding: 0.9rem 1.1rem 1.1rem;
  border: 1px solid var(--border);
  border-radius: 14px;
  background: var(--card);
}

.panel > header {
  display: flex;
  flex-wrap: wrap;
  align-items: baseline;
  justify-content: space-between;
  gap: 0 1rem;
  margin-bottom: 0.6rem;
}

.panel h2 { margin: 0; font: 500 1.35rem var(--font-heading) }
.panel > header p { margin: 0; color: var(--muted-foreground); font-size: 0.875rem }

.floor {
  display: grid;
  grid-template:
    "bench  counters" auto
    "ledger counters" 1fr
    "medals medals" auto
    / minmax(0, 1fr) 25rem;
  align-items: start;
  gap: 0.75rem;
}

.floor > .bench { grid-area: bench }
.floor > .ledger { grid-area: ledger; align-self: stretch }
.floor > .medals { grid-area: medals }

.bench { display: grid; gap: 0.75rem; min-width: 0; margin: 0; padding: 0 }

.counters {
  display: grid;
  grid-area: counters;
  grid-template-columns: repeat(auto-fit, minmax(min(21rem, 100%), 1fr));
  align-items: start;
  gap: 0.75rem;
}

@media (max-width: 66rem) {
  .floor { grid-template: "bench" "counters" "ledger" "medals" / minmax(0, 1fr) }
}

@media (max-width: 30rem) {
  .masthead { gap: 0 }
  h1 { font-size: 1.15rem }
  .gems { padding-inline: 0.6em; font-size: 0.85rem }
}
