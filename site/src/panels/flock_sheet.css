h2 { outline: none; }
.today { margin: 0 0 .6rem; min-height: 2.9em; color: inherit; font-variant-numeric: tabular-nums; }
svg[role="img"] { display: block; width: 100%; height: auto; max-height: max(100dvh - 17rem, 12rem); color: var(--faint); }
text { font-size: 10.5px; fill: currentColor; }
line { stroke: var(--edge); }
polyline { fill: none; stroke: currentColor; stroke-width: 1.6; stroke-linejoin: round; }
circle { fill: currentColor; }
.wary { color: var(--water); }
.steady { color: var(--salt); }
.bold { color: var(--alarm); }
.average { color: var(--gold); }
