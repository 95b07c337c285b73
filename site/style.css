@import "stet/look";

@palette { color: #f5b041; gray: warm }

:root {
  --radius: 12px;
  --font-heading: "Iowan Old Style", "Palatino Linotype", Palatino, Georgia, serif;
  --floor: #0c1a18;
  --panel: #142623;
  --line: #2a423c;
  --ink: #f4ecd8;
  --faint: #a5b8ab;
  --amber: #ffbe4a;
  --rust: #d9764a;
  --gain: #a6e57a;
  --loss: #ff9481;
}

body { background: var(--floor); }

main {
  display: grid;
  grid-template: auto 1fr / minmax(0, 1fr);
  min-height: 100dvh;
  background: var(--floor);
  color: var(--ink);
}

main > header { display: flex; align-items: center; gap: 0.25rem 1.5rem; padding: 0.5rem 1.25rem; }
h1 { margin: 0; font-size: 1.4rem; white-space: nowrap; }

.stage { position: relative; min-height: 15rem; }
.stage canvas { position: absolute; inset: 0; width: 100%; height: 100%; }
