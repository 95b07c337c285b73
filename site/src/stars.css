.stars { display: inline-flex; justify-content: center; gap: 0.1em; color: var(--line); }
.stars span { display: flex; }
.stars :global(svg) { width: 1em; height: 1em; fill: currentColor; }
.earned { color: var(--amber); }

/* Forced colors make every star the same color, so an unearned one is hollow. */
@media (forced-colors: active) {
  .stars, .earned { color: inherit; }
  .stars span:not(.earned) :global(svg) { fill: none; }
}
