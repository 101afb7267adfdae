.caption {
  display: flex;
  align-items: center;
  justify-content: space-between;
  color: var(--muted-foreground);
  font-size: 0.85rem;
}

.scroll {
  max-height: 14rem;
  margin: 0.3rem 0 0;
  padding: 0.6rem 0.7rem;
  overflow-y: auto;
  border-radius: 8px;
  background: var(--well);
  color: var(--silver);
  font: 0.85rem / 1.45 var(--font-digits);
  text-wrap: wrap;
  word-break: break-all;
}

.gold { color: var(--gold) }
