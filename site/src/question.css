/* It's at the top, so that neither answer appears under the finger that brought it up. */
.question { width: min(24rem, 100vw - 2rem); margin-block: 0.5rem auto; background: var(--panel); }
p { color: var(--ink); }
footer button { min-width: 6rem; min-height: 2.75rem; }
