ul { position: fixed; left: 1rem; bottom: 1rem; display: grid; gap: .3rem; margin: 0; padding: .6rem .8rem; list-style: none; border-radius: var(--radius); background: #0c2233e6; font-size: .78rem; color: var(--faint); pointer-events: none; }
li { display: flex; align-items: center; gap: .55rem; margin: 0; }

/* Each sample lies on a scrap of desert, since the black one would be lost against the sea. */
.mark { position: relative; width: 2.1rem; height: .95rem; border-radius: 3px; background: #bd6c36; }
.mark::before { content: ""; position: absolute; inset: calc(50% - 1px) 3px; background: currentColor; }
.nest::after { content: ""; position: absolute; top: calc(50% - 4px); left: 3px; width: 8px; height: 8px; border-radius: 50%; background: currentColor; }
.chasing { color: white; }
.moving { color: #8fd6ff; }
.raised { color: var(--gold); }
.walked { color: #24101f; }

@media (max-width: 900px) { ul { bottom: 4.2rem; left: .4rem; } }
@media (max-width: 700px) and (orientation: portrait) { :global(:root:has(aside)) ul { display: none; } }
@media (max-height: 520px) { ul { display: none; } }
