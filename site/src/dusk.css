.dusk {
  display: flex;
  flex-wrap: wrap;
  align-content: center;
  align-items: center;
  justify-content: center;
  gap: 0.75rem 2rem;
  min-height: 10.5rem;
  padding: 0.75rem 1rem;
}

p { margin: 0; }
b { color: var(--amber); white-space: nowrap; }

.today { display: grid; flex: 0 1 42rem; gap: 0.6rem; min-width: 0; }
.lesson { color: var(--faint); text-align: center; text-wrap: balance; }

/* Where the figures don't fit in one row, the food and the cost have one to themselves. */
dl { display: flex; flex-wrap: wrap; gap: 0.4rem; margin: 0; }
dl > div { flex: 1 1 5rem; padding: 0.45rem 0.25rem; border-radius: var(--radius); background: var(--panel); text-align: center; }
dl > div:nth-child(-n + 2) { flex: 2 1 8.25rem; }
dt { margin: 0; color: var(--faint); font-size: 0.8rem; font-weight: 400; }
dd { margin: 0; font: 700 1.5rem/1.2 var(--font-heading); font-variant-numeric: lining-nums tabular-nums; white-space: nowrap; }
.gain dd { color: var(--gain); }
.loss dd { color: var(--loss); }

.next { display: grid; flex: 0 1 21rem; grid-template-columns: 1fr 1fr; gap: 0.6rem; }
.next button { min-height: 2.75rem; }
.next button:first-child.primary { grid-column: 1 / -1; }

.final { outline: none; }
.share { color: var(--faint); }
.days { flex: 0 1 27rem; min-width: 0; font-size: 0.85rem; }
.final .next { flex-basis: 11rem; grid-template-columns: 1fr; }

@media (max-width: 62rem) {
  .final { gap: 0.5rem 1rem; padding-block: 0.5rem; }
  .final .next { flex-basis: 21rem; grid-template-columns: 1fr 1fr; }
}

@media (max-height: 34rem) and (min-width: 35rem) {
  .dusk { row-gap: 0.4rem; padding-block: 0.4rem; }
  .today { gap: 0.3rem; }
  dl > div { padding-block: 0.1rem; }
  dd { font-size: 1.1rem; }
  .next { gap: 0.4rem; }
}
