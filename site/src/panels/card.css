.close-look { position: fixed; top: 1rem; right: 1rem; display: flex; flex-direction: column; width: 19rem; max-height: calc(100dvh - 5.5rem); box-sizing: border-box; padding: .9rem 1rem .8rem; border: 1px solid var(--edge); border-radius: var(--radius); background: var(--glass); }
h2 { margin: 0; font: italic 400 1.35rem/1.2 var(--font-heading); }
.body { display: grid; grid-auto-rows: max-content; gap: .7rem; margin: .6rem -1rem 0; padding: 0 1rem 1rem; overflow: auto; scrollbar-width: thin; mask: linear-gradient(to top, transparent .2rem, black 1.2rem); }
.buttons { flex: none; }
.close { position: absolute; top: .6rem; right: .6rem; }
.close-look :global(p), .close-look :global(dl) { display: block; margin: 0; }
.fact { display: flex; justify-content: space-between; gap: 1rem; padding: .16rem 0; border-top: 1px solid #ffffff12; font-size: .85rem; }
dt { margin: 0; font-weight: 400; font-size: inherit; color: var(--faint); }
dd { margin: 0; font-variant-numeric: tabular-nums; }

/* viewpoint.stet fits a lake above this. */
@media (max-width: 700px) and (orientation: portrait) {
  .close-look { inset: auto .4rem 3.7rem; width: auto; max-height: 38dvh; }
}
