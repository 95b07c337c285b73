.results {
  display: flex;
  align-items: center;
  justify-content: center;
  gap: 0.75rem 1.75rem;
  min-height: 10.5rem;
  padding: 0.75rem 1.25rem;
}

.score { flex: none; }
h2 { display: flex; align-items: center; gap: 0.6rem; margin: 0; color: var(--amber); font-size: 1.5rem; }
p { margin: 0; }
.compared { color: var(--faint); }

ol { display: flex; justify-content: center; gap: 0.5rem; min-width: 0; margin: 0; padding: 0; }

li {
  display: flex;
  flex-wrap: wrap;
  align-content: start;
  justify-content: space-between;
  gap: 0.2rem;
  width: 12.5rem;
  margin: 0;
  padding: 0.5rem 0.65rem;
  border-radius: var(--radius);
  background: var(--panel);
  font-size: 0.8rem;
}

h3 { width: 100%; margin: 0; font: 700 0.85rem var(--font-sans); }
.ideal { color: var(--gain); }
.lost { color: var(--loss); }

.next { display: grid; flex: none; gap: 0.6rem; }
.next button { min-height: 2.75rem; }

@media (max-width: 70rem) {
  .results { flex-wrap: wrap; column-gap: 1rem; padding-inline: 0.75rem; }
  ol { order: 1; flex-wrap: wrap; width: 100%; }
  li { width: clamp(7.25rem, 18%, 12rem); padding-inline: 0.45rem; font-size: 0.7rem; }
  h3 { font-size: 0.8rem; }
}
