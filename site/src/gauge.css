.gauge { display: grid; grid-template-columns: 1fr auto; gap: 0.35rem; align-content: center; align-items: baseline; color: var(--faint); }
.gauge > div { grid-column: 1 / -1; }

p { margin: 0; white-space: nowrap; }
b { color: var(--ink); font-size: 1.25rem; font-variant-numeric: tabular-nums; }
strong { color: var(--amber); }

.payoff { color: var(--ink); font-weight: 700; }
.paying { color: var(--gain); }
.fading { color: var(--amber); }
.costing { color: var(--loss); }

@media (max-width: 64rem) {
  b { font-size: 1rem; }
}
