.itinerary {
  display: grid;
  grid-auto-flow: column;
  align-items: baseline;
  justify-content: center;
  gap: 0 2rem;
  padding: 0.35rem 1rem;
  background: var(--panel);
  color: var(--faint);
}

p { margin: 0; white-space: nowrap; }
strong { color: var(--amber); }
b { color: var(--ink); font-variant-numeric: tabular-nums; }
.staying b { color: var(--loss); }

@media (max-width: 50rem), (max-height: 34rem) {
  .itinerary { grid-auto-flow: row; grid-template-columns: auto auto; justify-content: space-between; gap: 0 0.5rem; padding-block: 0.2rem; font-size: 0.8rem; line-height: 1.3; }
  p:nth-child(even) { text-align: end; }
}
