fieldset { min-width: 0; margin: 0; padding: 0; border: 0 }
fieldset, form > div { display: grid; gap: 0.35rem }
legend { margin-bottom: 0.2rem; padding: 0 }

.wares { display: grid; grid-template-columns: repeat(3, minmax(0, 1fr)); gap: 0.5rem }
.wares :global(label) { font-weight: 400 }

input { width: 100%; min-width: 0; font-family: var(--font-digits) }
p { margin: 0 }
small { color: var(--muted-foreground) }
