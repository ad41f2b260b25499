.label { position: fixed; translate: -50%; display: grid; width: max-content; min-height: 0; padding: 0 4px; background: none; white-space: nowrap; cursor: pointer; }
.name { font: italic .95rem/1.1 var(--font-heading); color: #fffaf0; text-shadow: 0 0 3px #4a1c08, 0 1px 5px #4a1c08; }
.label:hover .name { text-decoration: underline; }
/* Stet's look has rules of its own for a plain .badge. */
.lake-badge { position: absolute; top: calc(100% + 1px); left: 50%; translate: -50%; padding: 0 .45rem; border-radius: 1rem; background: #0c2233d0; font-size: .7rem; line-height: 1.5; color: var(--salt); }
.above { top: auto; bottom: calc(100% + 1px); }
.no-room { visibility: hidden; }
.at-risk { background: #a3122c; }

@media (max-width: 700px), (max-height: 520px) {
  .name { font-size: .62rem; }
  .lake-badge { padding: 0 .3rem; font-size: .55rem; }
}
