# When the Salt Lake Fills

Make rain in a desert, and banded stilts fly in from the coast. Each pair watches the waterline
fall, and bets on whether the lake will last the 50 days that chicks need. A colony that raises its
young leaves a ring of gold nests and gold threads back to the sea. One that has to walk away leaves
black ones.

It's written in Stet, and needs a browser that has WebGPU.

    stet run      # serves it at http://127.0.0.1:8080
    stet prove    # proves the claims
    stet test     # runs the tests, which takes a few minutes since they draw in software

## What you can do

- **Press and drag** to make rain, on a salt pan or far up one of its creeks. A day takes a second.
- **Press a lake's name** to go there, and see each pair's guess beside how long the water will
  really last. More rain can save a colony that has guessed wrong.
- **Follow a pair,** and watch its fat go on flights and eggs.
- Scroll or pinch to zoom. Drag with two fingers, the right button or Shift to move the map.
  `?` opens a field guide that lists the keys.

The first storm is made for you, and wild ones blow in until you make one of your own. The map is
loosely Australia, with its lakes enlarged and moved apart. The numbers are chosen for play.

## The rules that it keeps

These are proved:

- **A pair nests only if its own estimate of the lake's life is at least 50 days.** The estimate
  comes from two waterlines that the pair saw, three days apart. It's never more than their fall
  suggests, scaled by that pair's optimism of 70% to 135%. Even the boldest never nests on less
  than 30 cm of water, or on a full shore.
- **Eggs and flights are paid for from counted fat.** A kilometer costs 25 mg and an egg 12 g. All
  that a pair has eaten is either still there, or was spent on flights, eggs or living. It gets to a
  new place only by flying, and at a lake it eats no more than the ration that it's given.
- **No pair is stranded.** At a lake, or on the way to one, it has the fat to reach the sea.
- **Birds don't know of rain that hasn't fallen.** A pair sets out for a lake only once news of a
  flood there has had time to reach it. No stilt is at a lake, or bound for one, before it has
  rained there or on its creeks, and only a storm brings rain.
- Chicks never fly in under 50 days, or from a lake that has dried.
- Every drop of rain on a lake or its creeks is in the lake, in a creek, evaporated or spilled.
- There are never fewer than 120 pairs.

The laws of a pair are in [laws.stet](site/src/rules/laws.stet), and the other claims stand beside
the types that keep them.

These are only tested:

- That pairs do come, nest and raise young when a lake is good, and that each is shown the right
  lake's waterline, ration and free nest site.
- That the rings, the totals and the table of colonies agree with what the pairs did.
- How storms, creeks, evaporation and shrimp behave, and the forecast on a lake's card. That's good
  to about two days, but it can be late to warn of chicks that are going hungry.
- The picture and the page. Tests open it on a software GPU, and look for the land, lakes, creeks,
  clouds, grass, shrimp, news, birds, chicks, nests and threads. It hasn't been run on a real GPU.
  Rain streaks, lightning, reflections and footprints have only been looked at.

## The code

It's all in site/src.

- **rules/** is the world, in whole numbers and an hour at a time. Start with world.stet and
  pair.stet.
- **scene/** draws it, and changes nothing in it. Start with scene.stet. There are no images, since
  a shader cuts out each shape.
- **panels/** is the text and the controls. game.stet, viewpoint.stet and stage.stet join these up.

The page uses Stet's look, icons, dialog, toasts, tooltips, shortcuts, data table and gestures. It
leaves out extra/zoomable, which scales a finished picture and takes a drag for panning. Here a drag
makes rain, and the GPU draws the map afresh at each zoom, so it uses extra/gestures directly.
