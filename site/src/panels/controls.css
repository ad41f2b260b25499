.toolbar { position: fixed; bottom: 1rem; left: 50%; translate: -50%; display: flex; align-items: center; gap: 2px; padding: 4px; border: 1px solid var(--edge); border-radius: 99px; background: var(--glass); }
hr { width: 1px; height: 1.2rem; margin: 0 4px; border: 0; background: var(--edge); }
button { border-radius: 99px; color: var(--salt); }
button[aria-pressed="true"] { background: var(--salt); color: var(--sea); }

.hint { position: fixed; bottom: 4.6rem; left: 50%; translate: -50%; width: 19rem; margin: 0; padding: .3rem .9rem; border-radius: 1rem; background: #0c2233e6; font: italic 1.05rem/1.4 var(--font-heading); text-align: center; pointer-events: none; }

/* Where there's room beside the title, the hint goes in the northeast, which has no birds. */
@media (min-width: 640px) { .hint { inset: 1rem 1rem auto auto; translate: none; } }
@media (max-width: 639px) and (min-height: 521px) { .hint { bottom: 11rem; } }
@media (max-width: 700px) {
  .toolbar { bottom: .5rem; gap: 0; }
  button { width: min(2.25rem, 9vw); min-width: 0; height: min(2.25rem, 9vw); min-height: 0; }
  .longer button { width: min(2.25rem, 8.2vw); height: min(2.25rem, 8.2vw); }
  hr { margin: 0 2px; }
}
