# When the Salt Lake Fills

Make rain in a desert, and banded stilts fly in from the coast. Each pair watches the waterline
fall, and bets on whether the lake will last the 50 days that chicks need. A colony that raises its
young leaves a ring of gold nests and gold threads back to the sea. One that has to walk away leaves
black ones.

It's written in Stet, and needs a browser that has WebGPU.

    stet run      # serves it at http://127.0.0.1:8080
    stet prove    # proves the claims
    stet test     # runs the tests, which takes a few minutes since they draw in software

## What you can do

- **Press and drag** to make rain, on a salt pan or far up one of its creeks. A day takes a second.
- **Press a lake's name** to go there, and see each pair's guess beside how long the water will
  really last. More rain can save a colony that has guessed wrong. The card also says why pairs
  have moved on.
- **Follow a pair,** watch its fat go on flights and eggs, and read what it has learned.
- **Send that pair to a lake** of your choice, from its card, and watch it bet on that one.
- **Follow a sent pair,** from the toolbar or by pressing `S`, to get back to one that you've sent.
- **Open "The flock",** or press `B`, to see whether your rain has made the stilts wary or bold.
- Scroll or pinch to zoom. Drag with two fingers, the right button or Shift to move the map.
  The fingers may land on a lake's name or its badge, as anywhere else on the map.
  Once you've zoomed in, the arrow keys move it too, and `R` makes rain in the middle of the view.
  `?` opens a field guide that lists the keys.

The first storm is made for you, and wild ones blow in until you make one of your own. You can
switch them back on, until your next. A finger's storm begins after a quarter of a second, or when
it's lifted, so that a pinch makes no rain, even if its other finger lands on a panel. Gold and
black threads fade over 540 days and the others over 30, and only the newest 3,000 are kept.

For half a second after you click or tap a lake's name, a press within 30 pixels of that spot is
ignored, whatever lies there and however long it's held. It can still be half of a pinch.

From far away, a coast shows only as many of its stilts as can stand apart, and each nest is drawn
out along its ring so that the rings can be counted. Zoom in to see every bird and nest.

A lake's badge never overlaps another badge or another lake's name. It slides a little along its
own name or goes above it, and if there's no room it's hidden whole. Warnings of nests at risk get
their places first.

Each colony's beginning and its end is told once, within ten seconds, in a notice that stays for at
least three unless you dismiss it. Three notices show at a time, and the rest wait their turn. Those
that have waited five seconds and still find no room share one, which names each lake and says
whether it has its first eggs, has raised young or has failed. Notices time out even while the tab is
hidden.

Notices keep to a strip at the top while "The colonies" is open, and on an upright phone while a
card is. There they lie over the title, and long ones reach below the strip rather than be cut off.
On such a phone, a lake's rings are fitted between that strip and its card, and that's then the
middle of the view. The legend is hidden while a card is open. In a small or tablet-sized window, a
card may cover a lake or a pair.

The map is loosely Australia, with its lakes enlarged and moved apart. The numbers are chosen for
play.

## Room, news and age

- **A finished nest makes room.** A lake is crowded when its nests in use, in all its rings together,
  equal its room. A pair joins the newest colony if that's still going and its ring has an unused
  place. Otherwise it founds the next colony, on the next ring, while older ones finish. Each colony
  has its own ring, its own row in the table and its own notices, and ends with its last nest.
- **A gold or black place isn't used again until there have been five newer colonies.** If the ring
  that's due still has a nest in use, it stays, and the lake counts as crowded until that nest ends.
  That's the only time that a lake with room turns a pair away as crowded.
- **A lake that stays deep draws birds.** One that's at least 80 cm deep sends news whenever it has
  sent none for 24 days. Any lake sends news when it has risen by 16 cm, counted from its lowest
  since the last such rise. It sends one item in an hour at most.
- **Young birds wait half a year.** After its first flight, a pair stays on the coast until 180 days
  after it fledged, and so do the young pairs that the world begins with. Its card counts the days.
- **Pairs wait for the water to fall,** however long a storm is held. Less than 1 mm between a
  pair's two looks counts as no fall, and it waits for its next look.
- **A reload starts the world afresh.** Nothing is saved.

## Reasons and lessons

- **A lost nest has one reason.** The lake dried if it's under 4 cm in that hour, and otherwise the
  shrimp gave out. A colony's last notice and its row in the table count its lost nests by reason.
- **Moving on has one reason:** the water looked too brief, the shore was crowded, or there were too
  few shrimp. In any hour a pair leaves a dry lake as too brief, and then one where it's starving.
  At each look at the waterline it weighs the water, then the room, then the shrimp. A lake's card
  counts the departures of less than 30 days ago, so a pair that left twice counts twice.
- **A nest teaches its pair.** Optimism falls by 15 points in the hour that a pair loses its nest,
  and rises by 3 when it raises young. It stays within 70% to 135%. Young take after their parents'
  new optimism, give or take 10, and inherit no memories.
- **A pair that finds water too brief remembers the depth that it saw.** From that hour, for 180
  days, it ignores news of that depth or less, from any lake. News of 80 cm or more always counts.
  A later such visit replaces the memory and starts the count again, even if that lake was
  shallower or dry. Nothing else ends it.
- **A pair's card** gives its reason while it flies, says what news it's ignoring, and lists its last
  five finished visits. The change in optimism that it gives is the real one, so it's 10 points for
  a pair that fell from 80% to 70%.
- **"The flock"** charts the wary pairs (under 90%), the steady ones and the bold ones (over 112%),
  and the average optimism of them all, at the start of each of the last 240 months and now.
- **The young are spared.** Above 540 pairs, the oldest pair on the coast dies, one an hour, but only
  if it's at least 180 days old. Until there's such a pair, the flock stays over 540.

## Sending a pair

- **The lake that you choose is the next that the pair flies to.** "Send to a lake" lists every lake
  but the one that the pair is at or bound for. While your choice stands, the pair sets out for no
  other. You can choose another or take it back, and closing the card doesn't end it.
- **A pair on the coast sets out in the first hour that it can,** whatever the time of day. One
  that's flying or at a lake finishes that first. If it moves on, it goes straight to your lake if
  it can, and otherwise to the coast. After a nest it always goes to the coast.
- **It can't go against the rules below.** So it waits on the coast, and its card says why, until
  it's 180 days old, has news of your lake that's under 24 days old and that it isn't ignoring, and
  has the fat to fly there and on to the sea. If no such news comes, it waits for the rest of its
  life, or until you choose again.
- **Nothing else holds it back.** A pair that chooses for itself also wants 12 g to spare, and news
  that's newer than its last visit to that lake. One that you send needs neither, so a well-fed pair
  can reach any lake from any coast.
- **Setting out uses up the choice,** and at the lake the pair makes up its own mind. The choice is
  for that pair alone, and its young don't inherit it.
- **"Follow a sent pair" opens the card of the pair that you sent last.** From a sent pair it goes to
  the one sent before that, and so round. Sending a pair again makes it the last. A pair stays in
  this round until it leaves the lake that you sent it to with no new choice standing, or dies, or
  you take its choice back. Taking back a second choice takes it out too, even if it's still at the
  first lake that you sent it to. With none in the round, the control isn't offered.

## The rules that it keeps

These are proved, for every hour of the world and any storms:

- **A pair nests only if its own estimate of the lake's life is at least 50 days.** The estimate
  comes from two real waterlines of its own lake, three days apart. It's never more than their fall
  suggests, scaled by that pair's optimism of 70% to 135%. Even the boldest never nests on less
  than 30 cm of water, on too little food or on a full shore.
- **No pair nests at a lake in an hour that it spills,** so none does at one that has spilled in
  every hour since its last look.
- **A pair learns only from what has happened to it.** Its optimism changes only in the hour that its
  own nest ends, and by just that lesson. It remembers the real depth and hour of the last water
  that it found too brief, and nothing else changes that. The young begin with no such memory and no
  past visits, and within 10 points of their parents' new optimism.
- **Eggs and flights are paid for from counted fat.** A kilometer costs 25 mg and an egg 12 g. All
  that a pair has eaten is either still there, or was spent on flights, eggs or living. It gets to a
  new place only by flying, at 11 km an hour. At a lake it eats no more than its ration, and the
  rations of all the birds and chicks there are no more than the shrimp can bear. Chicks begin with
  no fat, and pay for their first flight with what they've caught.
- **No pair is stranded.** At a lake, or on the way to one, it has the fat to reach the sea.
- **Birds don't know of rain that hasn't fallen.** News sets out in an hour in which the lake rose or
  was at least 80 cm deep, and bears that hour and the real depth. A pair leaves for a lake only on
  such news, when it's under 24 days old and has had time to come at 24 km an hour, and never on
  news that it's ignoring. No stilt is at a lake, or bound for one, before it has rained there or on
  its creeks, and only a storm within 190 km of those brings rain. The page never runs the weather
  ahead of the world.
- **No pair is at a lake, or bound for one, until 180 days after it fledged.**
- **A pair that you've sent to a lake sets out for no other.** From the coast, or as it moves on, it
  sets out in the first hour that it's grown, has news of that lake that it isn't ignoring, and has
  the fat to get there and on to the sea. That uses up the choice, and only you or the pair's death
  can end it sooner. Every other rule here holds for it too.
- **Your choice is for that pair alone.** Making it or taking it back changes nothing else in the
  world. No pair begins with a choice or comes by one itself, and a pair without one leaves the
  coast only at dusk, on one evening in three.
- **No lake has more nests in use than its room,** in all its rings together.
- **A nest ends for a real reason.** No eggs or chicks are kept on a lake that has dried. A pair
  walks away when the water or its food gives out, and at no other time. Otherwise it stays until
  its chicks are 50 days from the egg and have the fat to reach the sea.
- **The record is true.** Each pair on a nest has its own place in its own colony's ring, and no
  other place is in use. When the nest ends, that place, the pair's flight and the totals all say
  how. The place then stays as it is until its lake has had five newer colonies. The fifth can begin
  in that same hour.
- **Every reason that's recorded is what happened.** A lost nest's place has its one true reason. A
  pair's last five visits have their real lakes, hours, outcomes and lessons. Each moving on is
  recorded once, at its lake and with the pair's own reason, until it's 30 days old. For
  "crowded", see where the proofs stop, below.
- **The census misses no month.** It has the real flock's figures for the first hour of each of the
  last 240 months.
- **Nothing goes around these rules.** Each pair is one from the hour before that has kept them, or
  has just flown from a nest. Pairs only die by the sea, and never under 180 days old. There are
  never fewer than 120.
- Every drop of rain on a lake or its creeks is in the lake, in a creek, evaporated or spilled.

The laws are in site/src/rules: [laws.stet](site/src/rules/laws.stet) for one pair,
[flock_laws.stet](site/src/rules/flock_laws.stet) for them all,
[shore_laws.stet](site/src/rules/shore_laws.stet) for the rings, and
[world_laws.stet](site/src/rules/world_laws.stet) for what ties those to the lakes. The other claims
stand beside the code that keeps them.

This is where the proofs stop:

- They take some things as given: the map, its distances, each lake's nearest coast, and the code's
  answer to where a pair is. Those have tests.
- They would let any grown pair on the coast die, even one that you've sent, if 120 are left.
- The rules in this list are proved for the step that works them out, but it's only tested that the
  world's hour joins those steps up rightly. Pairs take turns within an hour, and each finds the
  shore as those before it left it.
  - A pair's ration and its estimate are no smaller than they should be.
  - A pair does nest if it finds enough water, food and room, and has the fat.
  - A pair that likes the water is turned away as crowded just when its lake is full, or the next
    ring is needed and still has a nest in use. One that nests joins the right colony.
  - A lake sends news whenever it should, and keeps it for 24 days.
  - A flock of over 540 loses a pair whenever one may die.
  - A young pair's account of its fat shows its first flight.
- The flock gains no more pairs in an hour than there are nests that fledged. That they come from
  different nests isn't proved.
- They say nothing of an hour that stops with an error, as it would if a number grew too large.
- Of the page, they say only what follows. The first two rest on Stet's model of a page, which is
  experimental.
  - It keeps the weather in step with the world, and "Follow another" picks another pair.
  - Opening a lake's card or following a pair changes nothing in the weather, passes no time and
    sends no pair.
  - Given where the names are and how large they and the badges are, no badge is placed over another
    or over another lake's name. One is hidden only if other badges are in every place that would
    suit it, and only warnings can keep out a warning. Measuring them, and which places suit, are
    only tested.
  - What's waiting to be announced is told once each, in order, and never sooner than 3.5 seconds
    after the notice that it would replace. Finding what to announce, its words, which notice would
    be replaced, and the ten seconds are only tested.
  - Sending a pair makes it the last of the round, taking its choice back takes it out, and the
    round is gone through from last to first. That it drops out when it leaves its lake or dies,
    and at no other time, is only tested.

These are only tested:

- That pairs which you haven't sent do come when there's news, and which lake they choose. News that
  hasn't reached a pair, or is from before it last left that lake, has no say in its choice. Young
  can be raised at each of the ten lakes, a lake that's kept full keeps its birds, and a pair that
  has come of age leaves as others do.
- That a world in which no pair is sent runs as it always has. Three years of wild storms are
  compared, hour by hour, with figures from before a pair could be sent.
- That the card's list and "Take back" pass on your choice, by pointer and by keys, that closing
  the card leaves it standing, and that the card gives the right reason for a wait.
- That a storm falls where and when you make it, and that a second press just after one on a name
  does nothing, by mouse or finger.
- That no pair moves on from Kati Thanda under a storm that's held over the turn of a month.
- That "Follow a sent pair" works by pointer, touch and key, and fits the toolbar.
- That every colony's beginning and end is announced once, in time and for long enough. A year with
  all ten lakes kept full is read back from the page, at the fast pace.
- That some of the young join the flock, that old pairs die, and that the oldest dies first.
- That every gold or black place in a ring was a real pair's nest.
- Turning the reasons, the visits and the census into the words, counts and lines on the cards, the
  notices, the table and the chart.
- That each flight leaves one thread of the right color, even at the fastest pace on a slow screen,
  that nests are drawn gold or black to match, and that the table of colonies adds up. Where
  colonies overlap, each has its own row and notices, and each family is drawn at its own nest.
- How storms, creeks, evaporation and shrimp behave, and the forecast on the cards. It names the very
  day that a lake will dry, and which nests will fail, if no more rain falls and no more pairs come.
  While pairs are still making up their minds it can be too hopeful, since it leaves out what they
  will eat and lay.
- The picture and the page. Tests open it on a software GPU, and look for the land, lakes, creeks,
  clouds, grass, shrimp, news, birds, chicks, nests and threads. It hasn't been run on a real GPU.
  They count three rings with the whole map showing, and check that notices leave the cards, "The
  colonies" and the flock's sheet clear at 960 by 600 and at 390 by 780. They check that the hint
  covers no coast's birds, and that at 390 by 780 all five rings of each lake are above its card.
  Pinches are tested with Chromium's simulated fingers, and haven't been tried on a phone. Rain
  streaks, lightning, reflections and footprints have only been looked at.

## The code

It's all in site/src.

- **rules/** is the world, in whole numbers and an hour at a time. Start with world.stet and
  pair.stet, and read the laws beside them. A new law of a pair also goes in `laws.all_hold`, or the
  flock isn't held to it. forecast.stet looks ahead for the viewer, and the birds may not use it.
  departures.stet, census.stet and round.stet look back for the viewer.
- **scene/** draws it, and changes nothing in it. Start with scene.stet. There are no images, since
  a shader cuts out each shape.
- **panels/** is the text and the controls. game.stet, viewpoint.stet and stage.stet join these up.
  Whatever lies over the map goes inside stage.stet's `Stage` or `Panels`, or it hides a finger.

The page uses Stet's look, icons, dialog, menus, toasts, tooltips, shortcuts, data table and
gestures. It leaves out extra/zoomable, which scales a finished picture and takes a drag for
panning. Here a drag makes rain, and the GPU draws the map afresh at each zoom, so it uses
extra/gestures directly.
