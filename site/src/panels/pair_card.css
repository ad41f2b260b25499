.situation { min-height: 2.8em; line-height: 1.4; }
.note { font-size: .78rem; line-height: 1.4; color: var(--faint); }
.ignoring { font-size: .85rem; line-height: 1.4; color: var(--water); }
.orders { display: flex; justify-content: space-between; align-items: center; gap: .5rem; width: 100%; font-size: .85rem; line-height: 1.4; color: var(--gold); }
.orders button { flex: none; }
h3 { margin: 0 0 .2rem; font: italic 400 1.05rem/1.2 var(--font-heading); }
.visits { margin: 0; padding: 0; list-style: none; }
.visits li { margin: 0; padding: .25rem 0; border-top: 1px solid #ffffff12; }
.visits .where { display: flex; justify-content: space-between; align-items: baseline; font-size: .85rem; }
.where small { font-size: .72rem; color: var(--faint); }
.gauge { position: relative; height: .7rem; margin-bottom: .3rem; overflow: hidden; border-radius: 1rem; background: var(--edge); }
.fat, .fare { position: absolute; height: 100%; }
.fat { background: var(--gold); transition: width .4s; }
.fare { background: var(--water); }
.spotlight { position: fixed; width: 58px; height: 58px; margin: -35px -29px; box-sizing: border-box; border: 2px solid var(--gold); border-radius: 50%; box-shadow: 0 0 0 1.5px #0c223399, 0 0 18px 4px #0c223366; pointer-events: none; }
