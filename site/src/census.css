.census { display: grid; gap: 1rem; align-content: center; }

.share { --kept: #a8573a; --given: var(--amber); display: grid; grid-template-columns: 1fr auto; gap: 0.25rem; }
.share + .share { --kept: #8f8468; --given: var(--gain); }

p { margin: 0; color: var(--faint); }
b { color: var(--ink); font-size: 1.25rem; font-variant-numeric: tabular-nums; }
.given b { color: var(--given); }

.bar { grid-column: 1 / -1; height: 0.5rem; overflow: hidden; border-radius: 1rem; background: var(--given); }
.bar div { height: 100%; background: var(--kept); transition: width 300ms; }

@media (max-width: 50rem) {
  .census { gap: 0.35rem; }
  b { font-size: 1rem; }
  .bar { height: 0.3rem; }
}
