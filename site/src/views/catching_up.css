.place { position: relative; margin-bottom: 0.75rem }
.covered { visibility: hidden }

.catching-up {
  position: absolute;
  inset: 0;
  display: flex;
  align-items: center;
  gap: 0.6rem;
  max-width: none;
  margin: 0;
  padding: 0 1.1rem;
  border: 1px solid var(--silver);
  border-radius: 10px;
  background: var(--accent);
  font-size: 0.95rem;
  font-variant-numeric: tabular-nums;
}

.catching-up :global(svg) { flex: none }
