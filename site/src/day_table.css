.day-table { margin: 0 0 0.3rem; padding: 0; border: 0; border-radius: var(--radius); background: var(--panel); }
.day-table :global(:is(th, td)) { height: auto; padding: 0.15rem 0.2rem; border-color: var(--line); background: var(--panel); font-size: 0.8rem; }
.day-table :global(th) { color: var(--faint); font-size: 0.7rem; white-space: normal; }
.day-table :global(:is(th, td):last-child) { padding-inline-end: 0.6rem; }
.gain { color: var(--gain); }
.loss { color: var(--loss); }
