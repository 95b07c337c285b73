@import "stet/look";

@palette { color: #f5b041; gray: warm }

:root {
  --radius: 12px;
  --font-heading: "Iowan Old Style", "Palatino Linotype", Palatino, Georgia, serif;
  --floor: #0c1a18;
  --panel: #142623;
  --line: #2a423c;
  --ink: #f4ecd8;
  --faint: #a5b8ab;
  --amber: #ffbe4a;
  --gain: #a6e57a;
  --loss: #ff9481;
}

body { background: var(--floor); }

main {
  display: grid;
  grid-template: auto 1fr / minmax(0, 1fr);
  min-height: 100dvh;
  background: var(--floor);
  color: var(--ink);
}

.game { display: grid; grid-template: 1fr auto / minmax(0, 1fr); margin: 0; padding: 0; }
.scene { display: grid; grid-template: 1fr auto / minmax(0, 1fr); min-height: 15rem; }
.game:has(.final) .scene { min-height: 9rem; }
.stage { position: relative; }
.stage canvas { position: absolute; inset: 0; width: 100%; height: 100%; }

.coach {
  position: absolute;
  inset: 0.75rem 0.75rem auto;
  width: fit-content;
  margin: 0 auto;
  padding: 0.4rem 1.1rem;
  border-radius: 1.25rem;
  background: rgb(8 20 18 / 0.85);
  font-size: clamp(0.85rem, 2vw, 1rem);
  text-align: center;
  text-wrap: balance;
}

/* The panel's own outline would cross the top bar, so the advice shows its focus. */
.game:focus-visible { outline: none; }
.game:focus-visible .coach { outline: 2px solid var(--amber); }

.deck {
  display: grid;
  grid-template-columns: minmax(0, 1fr) minmax(13rem, 19rem) minmax(0, 1fr);
  gap: 0.75rem clamp(1.25rem, 4vw, 3.5rem);
  width: min(100%, 78rem);
  min-height: 10.5rem;
  margin-inline: auto;
  padding: 1rem 1.5rem;
}

.tally { display: grid; align-content: center; gap: 0.4rem; color: var(--faint); text-align: center; }
.tally progress { width: 100%; }
.food { margin: 0; color: var(--ink); font: 700 2.4rem/1.1 var(--font-heading); font-variant-numeric: lining-nums tabular-nums; }

@media (max-width: 50rem) {
  .deck { grid-template-columns: minmax(0, 1fr); padding: 0.75rem 1rem; }
  .deck .controls { order: 1; }
}

/* A phone on its side has the controls beside the picture. */
@media (max-height: 34rem) and (min-width: 35rem) {
  .game { grid-template: 1fr / minmax(0, 1fr) 19rem; }
  .game:has(.final) { grid-template-columns: minmax(0, 1fr) 22rem; }
  .scene { min-height: 0; }
  .deck { grid-template-columns: minmax(0, 1fr); row-gap: 0.25rem; padding: 0.5rem 1rem; }
  .deck .controls { order: 1; }
  .deck .gauge .hill { display: none; }
  .game > section.results, .game > section.dusk { align-content: start; height: 0; min-height: 100%; overflow-y: auto; }
}
