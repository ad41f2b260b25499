.advice { min-height: 2.8em; line-height: 1.4; }
svg[role="img"] { width: 100%; max-width: 20rem; height: auto; }
text { font-size: 10.5px; fill: var(--faint); }
.truth { fill: var(--water); }
.axis { font-size: 9.5px; }
path { stroke: var(--edge); }
.water { fill: var(--water); }
.lifetime { fill: #6fbde624; }
.guess { fill: var(--salt); }
.need { fill: var(--gold); }
.need.late { fill: #ff5d62; }
.moved-on :global(.fact + .fact) { padding-left: .8rem; }
