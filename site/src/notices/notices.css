.toasts :global(.toast) { border-color: var(--edge); background: var(--glass); }

/* notices.stet chooses one of the four positions below. */

/* This is the bottom right corner, but above the toolbar if that's near, and in a narrow window it's under the title. */
@media (700px < width <= 1200px) { .in-corner { --toasts-inset: auto .4rem 4.2rem auto; } }
@media (width <= 700px) { .in-corner { --toasts-inset: 7.2rem .4rem auto .4rem; } }

/* This leaves the right of the window to a card or to the flock's sheet. */
.at-left { --toasts-inset: min(9.2rem, 28dvh) auto auto 1rem; max-width: calc(100vw - 21.5rem); }

.at-top { --toasts-inset: .4rem .4rem auto .4rem; }

/* The strip has no height of its own, so long notices reach below the room that style.css and viewpoint.stet leave for it. */
.strip { --toasts-inset: .4rem .4rem auto .4rem; display: flex; gap: .25rem; width: auto; max-width: none; }
.strip :global(.toast) { margin: 0; padding-block: .3rem; font-size: .8rem; line-height: 1.25; background: var(--sea); }
.abreast { flex-direction: row; justify-content: center; align-items: start; }
.abreast :global(.toast) { flex: 0 1 24rem; }
.stacked { flex-direction: column; align-items: stretch; }
.stacked :global(.toast) { flex: none; }
