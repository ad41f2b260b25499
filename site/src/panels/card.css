.sheet { position: fixed; top: 1rem; right: 1rem; display: grid; gap: .7rem; width: 19rem; max-height: calc(100dvh - 5.5rem); overflow: auto; box-sizing: border-box; padding: .9rem 1rem 1rem; border: 1px solid var(--edge); border-radius: var(--radius); background: var(--glass); }
h2 { margin: 0; font: italic 400 1.35rem/1.2 var(--font-heading); }
.close { position: absolute; top: .6rem; right: .6rem; }
.sheet :global(p), .sheet :global(dl) { display: block; margin: 0; }
.fact { display: flex; justify-content: space-between; gap: 1rem; padding: .16rem 0; border-top: 1px solid #ffffff12; font-size: .85rem; }
dt { margin: 0; font-weight: 400; font-size: inherit; color: var(--faint); }
dd { margin: 0; font-variant-numeric: tabular-nums; }

@media (max-width: 700px) {
  .sheet { inset: auto .4rem 3.7rem; width: auto; max-height: 34dvh; }
}
