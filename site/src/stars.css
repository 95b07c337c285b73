.stars { display: inline-flex; justify-content: center; gap: 0.1em; color: var(--line); }
.stars span { display: flex; }
.stars :global(svg) { width: 1em; height: 1em; fill: currentColor; }
.earned { color: var(--amber); }
