header {
  display: grid;
  grid-template-columns: auto minmax(0, 1fr) auto;
  align-items: center;
  gap: 0 1.5rem;
  padding: 0.25rem 1.25rem 0;
}

h1 { margin: 0; font-size: clamp(1.15rem, 5vw, 1.5rem); white-space: nowrap; }
.branches { justify-content: safe center; gap: 0.25rem; margin: 0; border: 0; box-shadow: none; }
.branches :global([role="tab"]) { display: grid; height: 3rem; padding-inline: 0.6rem; place-content: center; gap: 0.1rem; }
.branches :global(.stars) { font-size: 0.7rem; }
.tools { display: flex; }

@media (max-width: 76rem) {
  header { grid-template-columns: minmax(0, 1fr) auto; padding-inline: 1rem; }
  .branches { grid-area: 2 / 1 / 3 / -1; }
}
