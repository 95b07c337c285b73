h2 { outline: none; }
p { color: var(--ink); }
p.muted { color: var(--faint); font-style: italic; }
strong { color: var(--amber); }
.help { background: var(--panel); }
