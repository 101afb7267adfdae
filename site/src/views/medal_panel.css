.goal {
  display: flex;
  align-items: center;
  gap: 0.6rem;
  max-width: none;
  margin: 0;
  padding: 0.5rem 1.1rem;
  border: 1px solid #f0c86838;
  border-radius: 10px;
  background: #f0c8680f;
  font-size: 0.95rem;
}

.goal strong, .goal :global(svg) { flex: none; color: var(--gold) }

.records { display: flex; flex-wrap: wrap; gap: 0.3rem 2.5rem; margin: 0 0 0.9rem }
.records dt { color: var(--muted-foreground); font-size: 0.8rem }
.records dd { margin: 0; font-size: 1.15rem; font-weight: 600 }

ul {
  display: grid;
  grid-template-columns: repeat(auto-fill, minmax(min(17rem, 100%), 1fr));
  gap: 0.7rem 1.2rem;
  margin: 0;
  padding: 0;
  list-style: none;
}

li { display: flex; align-items: start; gap: 0.6rem; margin: 0; color: var(--muted-foreground); font-size: 0.9rem }
li p { margin: 0; color: var(--muted-foreground); font-size: 0.8rem }

.ribbon {
  display: grid;
  flex: none;
  place-items: center;
  width: 2.2rem;
  height: 2.2rem;
  border: 1px dashed #48706a;
  border-radius: 50%;
}

.won { color: var(--gold) }
.won .ribbon { border: 2px solid #a87a24; background: var(--gold); color: var(--primary-foreground) }
