header { position: fixed; top: 1rem; left: 1rem; padding: .6rem .9rem .7rem; border-radius: var(--radius); background: #0c2233e6; pointer-events: none; }
h1 { margin: 0; font: italic 400 1.5rem/1.2 var(--font-heading); color: var(--salt); }
.date { margin: .1rem 0 .5rem; color: var(--faint); font-variant-numeric: tabular-nums; }
dl { display: flex; gap: 1.1rem; margin: 0; }
dl div { display: flex; flex-direction: column-reverse; }
dt { margin: 0; font-size: .75rem; font-weight: 400; color: var(--faint); }
dd { margin: 0; font: 1.35rem/1.15 var(--font-heading); font-variant-numeric: lining-nums tabular-nums; }
.raised dd { color: var(--gold); }

@media (max-width: 700px), (max-height: 520px) {
  header { top: .4rem; left: .4rem; }
  h1, dd { font-size: 1.15rem; }
}
