.gauge { display: grid; grid-template-columns: 1fr auto; gap: 0.35rem; align-content: center; align-items: baseline; color: var(--faint); }
.gauge > div { grid-column: 1 / -1; }

p { margin: 0; white-space: nowrap; }
b { color: var(--ink); font-size: 1.25rem; font-variant-numeric: tabular-nums; }
strong { color: var(--amber); }

.payoff { color: var(--ink); font-weight: 700; }
.paying { color: var(--gain); }
.fading { color: var(--amber); }
.costing { color: var(--loss); }

/* A migration's heading and hint are too long to share a line, so the hint lies over the empty chart. */
.migrating { grid-template-rows: auto minmax(1.25rem, auto); }
.migrating > small, .migrating > div { grid-area: 2 / 1 / 3 / -1; align-self: start; }

@media (max-width: 64rem) {
  b { font-size: 1rem; }
}
