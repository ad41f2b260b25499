@import "stet/look";
@palette { color: #d98a3d; gray: cool }

:root {
  --sea: #0c2233;
  --salt: #fbf3e4;
  --faint: #b4c3cc;
  --gold: #ffd84f;
  --water: #6fbde6;
  --alarm: #ff9a8a;
  --glass: #0b1b29f0;
  --edge: #ffffff26;
  --radius: 10px;
  --font-size: 14px;
  --font-heading: "Iowan Old Style", "Palatino Linotype", Palatino, Georgia, serif;
}

html, body { margin: 0; height: 100%; overflow: hidden; color: var(--salt); background: var(--sea); }
main { user-select: none; }
canvas { position: fixed; inset: 0; width: 100%; height: 100%; touch-action: none; cursor: crosshair; }
.no-gpu { position: fixed; top: 45%; width: 100%; text-align: center; font-size: 1.2rem; }
