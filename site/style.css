@import "stet/look";
@palette { color: #d98a3d; gray: cool }

:root {
  --sea: #0c2233;
  --salt: #fbf3e4;
  --faint: #b4c3cc;
  --gold: #ffd84f;
  --water: #6fbde6;
  --alarm: #ff9a8a;
  --glass: #0b1b29f0;
  --edge: #ffffff26;
  --radius: 10px;
  --font-size: 14px;
  --font-heading: "Iowan Old Style", "Palatino Linotype", Palatino, Georgia, serif;
}

html, body { margin: 0; height: 100%; overflow: hidden; color: var(--salt); background: var(--sea); }
main { user-select: none; }
.stage { position: fixed; inset: 0; touch-action: none; }
canvas { position: fixed; inset: 0; width: 100%; height: 100%; cursor: crosshair; }
.no-gpu { position: fixed; top: 45%; width: 100%; text-align: center; font-size: 1.2rem; }

dialog { --background: var(--sea); --card: var(--sea); --popover: var(--sea); border: 1px solid var(--edge); background: var(--sea); user-select: text; }
dialog h2 { font: italic 400 1.5rem/1.2 var(--font-heading); }
[role="menu"] { --popover: var(--sea); }

/* "The colonies" fills the window, but for a strip at the top that's left to notices. Its table gives way. */
dialog.record { --notice-strip: 6.5rem; top: var(--notice-strip); bottom: .5rem; width: 55rem; max-width: 94vw; max-height: calc(100dvh - var(--notice-strip) - .5rem); }
dialog.record th * { white-space: normal; text-align: inherit; }
@media (max-width: 700px) and (orientation: portrait) { dialog.record { --notice-strip: 13rem; } }
@media (min-height: 521px) {
  dialog.record { display: flex; flex-direction: column; }
  dialog.record footer { margin-top: 0; }
}

/* "The flock" leaves room for notices to its left, or on an upright phone above it. */
dialog.flock { width: 36rem; max-width: 94vw; }
@media (min-width: 701px), (orientation: landscape) { dialog.flock { margin-left: max(min(22.5rem, 100vw - 37rem), 50vw - 18rem, 3vw); } }
@media (max-width: 700px) and (orientation: portrait) { dialog.flock { margin-bottom: .5rem; } }

dialog.guide { width: 42rem; max-width: 94vw; }
dialog.guide h2 { outline: none; }
dialog.guide p { color: inherit; }
dialog.guide dl.shortcuts { display: block; columns: 2; column-gap: 2rem; font-size: .85rem; }
dialog.guide dl.shortcuts > * { break-inside: avoid; }
@media (max-width: 700px) { dialog.guide dl.shortcuts { display: none; } }
