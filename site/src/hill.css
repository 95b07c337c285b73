svg { display: block; width: 100%; height: auto; }
polygon { fill: rgb(166 229 122 / 0.12); }
polyline { fill: none; stroke: var(--gain); stroke-width: 2; stroke-linejoin: round; }
line { stroke: var(--faint); stroke-dasharray: 2 4; opacity: 0.6; }
.built { fill: var(--amber); stroke: var(--floor); }
.ideal { fill: none; stroke: var(--ink); stroke-width: 1.2; }

/* Forced colors change the ground under a chart, but not the marks on it. */
@media (forced-colors: active) {
  polyline, line, .built, .ideal { stroke: CanvasText; }
  .built { fill: CanvasText; }
  .ideal { stroke-width: 1.6; }
}
