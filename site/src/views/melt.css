.famous { display: flex; flex-wrap: wrap; gap: 0.4rem }
.famous strong { font-family: var(--font-digits) }
input { font-family: var(--font-digits) }
p { margin: 0 }
.famous small { color: var(--muted-foreground) }
