@import "stet/look";
@palette { color: #d98a3d; gray: cool }

:root {
  --sea: #0c2233;
  --salt: #fbf3e4;
  --faint: #b4c3cc;
  --gold: #ffd84f;
  --water: #6fbde6;
  --alarm: #ff9a8a;
  --glass: #0b1b29f0;
  --edge: #ffffff26;
  --radius: 10px;
  --font-size: 14px;
  --font-heading: "Iowan Old Style", "Palatino Linotype", Palatino, Georgia, serif;
}

html, body { margin: 0; height: 100%; overflow: hidden; color: var(--salt); background: var(--sea); }
main { user-select: none; }
.stage { position: fixed; inset: 0; touch-action: none; }
canvas { position: fixed; inset: 0; width: 100%; height: 100%; cursor: crosshair; }
.no-gpu { position: fixed; top: 45%; width: 100%; text-align: center; font-size: 1.2rem; }

dialog { --background: var(--sea); --card: var(--sea); --popover: var(--sea); border: 1px solid var(--edge); background: var(--sea); user-select: text; }
dialog h2 { font: italic 400 1.5rem/1.2 var(--font-heading); }
dialog.record { width: 55rem; max-width: 94vw; }
dialog.record th * { white-space: normal; text-align: inherit; }
dialog.flock { width: 36rem; max-width: 94vw; }
dialog.guide { width: 42rem; max-width: 94vw; }
dialog.guide h2 { outline: none; }
dialog.guide p { color: inherit; }
dialog.guide dl.shortcuts { display: block; columns: 2; column-gap: 2rem; font-size: .85rem; }
dialog.guide dl.shortcuts > * { break-inside: avoid; }
[role="menu"] { --popover: var(--sea); }
.toast { border-color: var(--edge); background: var(--glass); }

@media (max-width: 1200px) { .toasts { --toasts-inset: auto .4rem 4.2rem auto; } }
@media (max-width: 700px) {
  .toasts { --toasts-inset: 7.2rem .4rem auto .4rem; }
  dialog.guide dl.shortcuts { display: none; }
}

/* Notices keep clear of a card and of the flock's sheet: to their left, or on a phone above them. */
@media (min-width: 701px), (orientation: landscape) {
  :root:has(aside):not(:has(dialog)) .toasts, :root:has(dialog.flock) .toasts { --toasts-inset: min(9.2rem, 28dvh) auto auto 1rem; max-width: calc(100vw - 21.5rem); }
  dialog.flock { margin-left: max(min(22.5rem, 100vw - 37rem), 50vw - 18rem, 3vw); }
}
@media (max-width: 700px) and (orientation: portrait) {
  :root:has(dialog.flock) .toasts { --toasts-inset: .4rem .4rem auto .4rem; }
  dialog.flock { margin-bottom: .5rem; }
}

/* "The colonies" fills the window, so it leaves a strip at the top for notices. Its table gives way. */
:root:has(dialog.record) { --notice-strip: 6.5rem; }
:root:has(dialog.record) .toasts { --toasts-inset: .4rem .4rem auto .4rem; display: flex; flex-direction: row; justify-content: center; align-items: start; gap: .25rem; width: auto; max-width: none; }
:root:has(dialog.record) .toast { flex: 0 1 24rem; margin: 0; padding-block: .3rem; font-size: .8rem; line-height: 1.25; background: var(--sea); }
dialog.record { top: var(--notice-strip); bottom: .5rem; max-height: calc(100dvh - var(--notice-strip) - .5rem); }
@media (min-height: 521px) {
  dialog.record { display: flex; flex-direction: column; }
  dialog.record footer { margin-top: 0; }
}

/* On a phone they're stacked in that strip, as they are over a card. viewpoint.stet fits a lake below three of two lines. */
@media (max-width: 700px) and (orientation: portrait) {
  :root:has(dialog.record) { --notice-strip: 13rem; }
  :root:has(aside, dialog.record) .toasts { --toasts-inset: .4rem .4rem auto .4rem; display: flex; flex-direction: column; align-items: stretch; gap: .25rem; width: auto; max-width: none; }
  :root:has(aside, dialog.record) .toast { flex: none; margin: 0; padding-block: .3rem; font-size: .8rem; line-height: 1.25; background: var(--sea); }
}
