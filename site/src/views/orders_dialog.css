fieldset { min-width: 0; margin: 0; padding: 0; border: 0 }
fieldset, form > div { display: grid; gap: 0.35rem }
legend { margin-bottom: 0.2rem; padding: 0 }

.wares { display: grid; grid-template-columns: repeat(3, minmax(0, 1fr)); gap: 0.5rem }
.wares :global(label) { font-weight: 400 }

.starts { display: grid; grid-template-columns: repeat(2, minmax(0, 1fr)); gap: 0.5rem }

input { width: 100%; min-width: 0; font-family: var(--font-digits) }
p { margin: 0 }
small { color: var(--muted-foreground) }

/* On a phone, half of the form's width is too little for the engraver's 19 digits. */
@media (max-width: 44rem), (pointer: coarse) {
  .starts { grid-template-columns: minmax(0, 1fr) }
}
