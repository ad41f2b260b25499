# When the Salt Lake Fills

This is a small world to watch and play with in a browser. You make rain in a desert, and banded
stilts fly in from the coast. Each pair watches the waterline fall, and bets on whether the lake
will last long enough for chicks. A colony that raises its young leaves a ring of gold nests and
gold threads back to the sea, and one that has to walk away leaves black ones.

The map is loosely Australia, with its lakes enlarged and moved apart. The numbers are chosen for
play.

## Run it, and raise a colony

You need Stet, and a browser that has WebGPU. Run these in the project's folder.

    stet run      # serves the page at http://127.0.0.1:8080
    stet prove    # proves the claims, in about a minute
    stet test     # runs the tests, in about a quarter of an hour, since they draw in software

1. Open the page. A storm is already filling Kati Thanda, the largest lake.
2. Press the name **Woods**, in the north, to open that lake's card.
3. Press **Rain here** three times, and then **Fast** in the toolbar.
4. Within a few seconds a notice says "The first eggs are laid at Woods." The card shows each pair's
   guess beside how long the water will really last. If it says that nests are at risk, more rain
   can save them.
5. Within about half a minute, another notice says how many young have flown from Woods. Their nests
   are now gold, and **The colonies** has a row for them.

Then press **Follow a pair** to watch one pair spend its fat, or `?` for a field guide that lists
the keys.

## The rules

### Time and rain

A day takes a second at the usual pace. Nothing is saved, so a reload starts the world afresh.

Press and drag to make rain, on a salt pan or far up one of its creeks, or press `R` for rain in the
middle of the view. Only a storm within 190 km of a lake or its creeks brings it rain, and every
drop is then in the lake, in a creek, evaporated or spilled. A lake is dry when it's under 4 cm
deep.

The first storm is made for you, and wild ones blow in until you make one of your own. You can
switch them back on, until your next.

### News and setting out

Birds never know of rain that hasn't fallen, and hear of a lake only by its news. A lake sends news
when it has risen by 16 cm, counted from its lowest since the last such rise. One that's at least 80
cm deep also sends news whenever it has sent none for 24 days. A lake sends one item in an hour at
most, which bears that hour and its real depth, and travels at 24 km an hour.

A pair leaves for a lake only on news that has reached it, is under 24 days old, and that it isn't
ignoring. It needs the fat to fly there and on to the sea. It also has to be grown, which is 180
days after it fledged. Until then it stays on the coast after its first flight, as do the young
pairs that the world begins with.

A pair that chooses for itself also wants 12 g of fat to spare, and news that's newer than when it
last left that lake. Other news has no say in its choice. It leaves the coast only at dusk, on one
evening in three.

### Fat

All that a pair has eaten is either still there, or was spent on flights, eggs or living. A
kilometer costs 25 mg, and an egg 12 g. A pair gets to a new place only by flying, at 11 km an hour.
It's never stranded, since at a lake or on the way to one it always has the fat to reach the sea.

At a lake a pair eats no more than its ration, and the rations of all the birds and chicks there are
no more than the shrimp can bear. Chicks begin with no fat, and pay for their first flight with what
they've caught.

### Nesting or moving on

A pair nests only if its own estimate of the lake's life is at least the 50 days that chicks need.
The estimate comes from two real waterlines of that lake, three days apart. It's never more than
their fall suggests, scaled by the pair's optimism. Even the boldest pair never nests on less than
30 cm of water, on too little food or at a crowded lake. One that finds enough water, food and room
does nest, if it has the fat.

A fall of less than 1 mm counts as none, and the pair waits for its next look, however long a storm
is held. No pair nests at a lake in an hour that it spills.

A pair moves on for just one reason: the water looked too brief, the shore was crowded, or there
were too few shrimp. In any hour it leaves a dry lake as too brief, and failing that, one where it's
starving. At each look at the waterline it weighs the water, then the room, then the shrimp.

A pair gives up its nest when the water or its food gives out, and at no other time, so no eggs or
chicks are kept on a dry lake. The reason is that the lake dried if it's dry in that hour, and
otherwise that the shrimp gave out. Any other pair stays until its chicks are 50 days from the egg
and have the fat to reach the sea. After a nest, a pair always goes to the coast.

### Colonies and room

Each colony has its own ring, with a place for each nest, and ends with its last nest. A pair joins
the newest colony if that's still going and its ring has an unused place. Otherwise it founds the
next colony, on the next ring, while older ones finish. A nest that ends turns its place gold or
black, and that place isn't used again until its lake has had five newer colonies. The fifth can
begin in that same hour.

A lake is crowded when its nests in use, in all its rings together, equal its room, so a finished
nest makes room. It's also crowded while it needs a new ring and the one that's due still has a nest
in use. That's the only time that a lake with room turns a pair away as crowded.

### Learning

A pair's optimism is from 70% to 135%. It falls by 15 points in the hour that the pair loses its
nest, rises by 3 when it raises young, and changes at no other time. Young take after their parents'
new optimism, give or take 10, and inherit no memories or past visits.

A pair that finds water too brief remembers the depth that it saw. For 180 days from that hour, it
ignores news of that depth or less from any lake, though news of 80 cm or more always counts. A
later such visit replaces the memory and starts the count again, even if that lake was shallower or
dry. Nothing else ends it.

### Births and deaths

New pairs come only from nests that have raised young, and only some of the young join the flock.
Pairs die only by the sea and only once they're grown, and the oldest dies first. They die of old
age, and one also dies in each hour that there are over 540. Until one may die, the flock stays that
large. There are never fewer than 120 pairs.

### Sending a pair

"Send to a lake", on a pair's card, lists every lake but the one that the pair is at or bound for.
While your choice stands, the pair sets out for no other. You can choose another or take it back,
and closing the card doesn't end it. The choice is for that pair alone, so it changes nothing else
in the world, and no pair inherits one or comes by one itself.

A sent pair on the coast sets out in the first hour that it can, whatever the time of day. One
that's flying or at a lake finishes that first. If it moves on, it goes straight to your lake if it
can, and otherwise to the coast. Setting out uses up the choice, and at the lake the pair makes up
its own mind.

A sent pair keeps every rule above, except those for a pair that chooses for itself. So a well-fed
one can reach any lake from any coast. While it waits, its card says why. If no news comes that it
can follow, it waits for the rest of its life, or until you choose again.

"Follow a sent pair", or `S`, opens the card of the pair that you sent last. From a sent pair it
goes to the one sent before that, and so round. Sending a pair again makes it the last. A pair stays
in this round until it leaves your lake with no new choice standing, or dies, or you take its choice
back. Taking back a second choice takes it out too, even if it's still at the first lake that you
sent it to. With none in the round, the control isn't offered.

### Pressing, and moving the map

Scroll or pinch to zoom. Drag with two fingers, the right button or Shift to move the map, or once
you've zoomed in, use the arrow keys. A pinch's fingers may land on a lake's name or its badge, as
anywhere else on the map.

A finger's storm begins after a quarter of a second, or when it's lifted, so a pinch makes no rain,
even if its other finger lands on a panel. For half a second after you click or tap a lake's name, a
press within 30 pixels of that spot is ignored, whatever lies there and however long it's held. It
can still be half of a pinch.

### What the page shows

From far away, a coast shows only as many stilts as can stand apart, and each nest is drawn out
along its ring so that the rings can be counted. Zoom in to see every bird and nest. Each flight
leaves one thread. Gold and black threads fade over 540 days and the others over 30, and only the
newest 3,000 are kept.

A lake's badge never overlaps another badge or another lake's name. It slides a little along its own
name or goes above it, and if there's no room it's hidden whole. Warnings of nests at risk get their
places first.

A lake's card counts the departures of less than 30 days ago by reason, so a pair that left twice
counts twice. Its forecast names the very day that the lake will dry, and which nests will fail, if
no more rain falls and no more pairs come. While pairs are still making up their minds it can be too
hopeful, since it leaves out what they will eat and lay.

A pair's card gives its reason while it flies, says what news it's ignoring, counts the days until a
young pair is grown, and lists its last five finished visits. It gives the real change in optimism,
which is 10 points for a pair that fell from 80% to 70%.

"The colonies" has a row for each colony whose ring is on the map. That row and the colony's last
notice count its lost nests by reason. "The flock", or `B`, charts the wary pairs (under 90%), the
steady ones, the bold ones (over 112%) and the average optimism of them all, at the start of each of
the last 240 months and now.

On an upright phone, the legend is hidden while a card is open. A lake's rings are then fitted
between the notices and its card, and that becomes the middle of the view. In a small or
tablet-sized window, a card may cover a lake or a pair.

### Notices

Each colony's beginning and its end is told once, within ten seconds, in a notice that stays for at
least three unless you dismiss it. Notices time out even while the tab is hidden. Three show at a
time, and the rest wait their turn. Those that have waited five seconds and still find no room share
one, which names each lake and says whether it has its first eggs, has raised young or has failed.

Notices keep to a strip at the top while "The colonies" is open, and on an upright phone while a
card is. There they lie over the title, and long ones may reach below the strip rather than be cut
off.

## What is proved

These are proved for every hour of the world, whatever the storms and whichever pairs you send.

- **Rain** comes only from a storm that's near enough, and no drop is lost.
- **News** comes only from a lake that has risen or is deep, with the real hour and depth. No pair
  leaves for a lake without news that it may follow, or before it's grown. No stilt is at a lake, or
  bound for one, before it has rained there or on its creeks. A pair that you haven't sent keeps to
  its evenings.
- **The rules under "Fat" and "Learning"** all hold, though it's only tested that a pair that
  chooses for itself follows news that counts.
- **A nest** is begun only on the pair's own true estimate, and never on too little water or food,
  on a full shore or at a lake that's spilling. It ends just when the rules say that it must.
- **A sent pair** sets out for no other lake, and goes in the first hour that it can, from the coast
  or as it moves on. Only that, you or its death can end the choice, which is for that pair alone.
- **The rings** never have more nests in use than the lake has room for. Each pair on a nest has its
  own place in its own colony's ring, and no other place is in use. When the nest ends, that place,
  the pair's flight and the totals all say how, and the place is kept for as long as it should be.
- **Every reason that's recorded** is what happened. That covers a lost nest's place, and the lakes,
  hours, outcomes and lessons of a pair's last visits. Each moving on is recorded once, at its lake
  and with the pair's own reason, until it's too old to count. For "crowded", see below.
- **The census** has the real flock's figures for the first hour of each of its months.
- **Nothing goes around these rules.** Each pair is one from the hour before that has kept them, or
  has just flown from a nest. None dies young or away from the sea, and the flock never falls below
  120.

Of the page, only the following is proved. The first two rest on Stet's model of a page, which is
experimental.

- It never runs the weather ahead of the world, and "Follow another" picks another pair.
- Opening a lake's card or following a pair changes nothing in the weather, passes no time and sends
  no pair.
- Given where the names are and how large they and the badges are, no badge is placed over another
  or over another lake's name. One is hidden only if other badges are in every place that would suit
  it, and only warnings can keep out a warning.
- What's waiting to be announced is told once each, in order, and never sooner than 3.5 seconds
  after the notice that it would replace.
- Sending a pair makes it the last of the round, taking its choice back takes it out, and the round
  is gone through from last to first.

### Where the proofs stop

They take as given the map, its distances, each lake's nearest coast, and the code's answer to where
a pair is, all of which have tests. They say nothing of an hour that stops with an error, as it
would if a number grew too large. They would let any grown pair on the coast die, even one that
you've sent, if 120 are left. The flock gains no more pairs in an hour than there are nests that
fledged, but it isn't proved that they come from different nests.

Pairs take turns within an hour, and each finds the shore as those before it left it. The rules
below are proved for the step that works them out, but it's only tested that the world's hour joins
those steps up rightly.

- A pair's ration and its estimate are no smaller than they should be, and it takes a good chance to
  nest.
- A pair that likes the water is turned away as crowded just when its lake is, and one that nests
  joins the right colony.
- A lake sends news whenever it should, and keeps it until it's too old.
- A flock of over 540 loses a pair whenever one may die.
- A young pair's account of its fat shows its first flight.

### What is only tested

- Tests cover how storms, creeks, evaporation and shrimp behave, and the cards' forecast.
- They show that pairs which you haven't sent do come when there's news, even newly grown ones, and
  which lake they choose. Young can be raised at all ten lakes, a lake that's kept full keeps its
  birds, and no pair moves on from Kati Thanda under a storm that's held over the turn of a month.
  Three years of wild storms are compared, hour by hour, with recorded figures.
- They cover which young join the flock, which pairs die, and that every gold or black place was a
  real pair's nest.
- They make storms, pinches and double clicks by mouse and finger. They use the controls for sending
  a pair and finding it again, by pointer and keys, and check when it drops out of the round.
- They read back the words and figures on the cards, the notices, the table and the chart, even
  where colonies overlap.
- They cover finding what to announce, which notice would be replaced, and the ten seconds, through
  a year with all ten lakes kept full at the fast pace. They also cover a hidden tab.
- They cover the layout, including how badges are measured and which places suit them. At 960 by 600
  and 390 by 780, notices leave the cards, "The colonies" and "The flock" clear. The toolbar fits,
  the hint covers no coast's birds, and at 390 by 780 all five rings of each lake are above its
  card.
- They draw the picture on a software GPU, look for the land, lakes, creeks, clouds, grass, shrimp,
  news, birds, chicks, nests and threads, and count three rings with the whole map showing. Threads
  and nests have the right colors, even at the fastest pace on a slow screen, and each family is at
  its own nest.

The page hasn't been run on a real GPU, and pinches have only been tried with Chromium's simulated
fingers. Rain streaks, lightning, reflections and footprints have only been looked at.

## The code

It's all in site/src.

- **rules/** is the world, in whole numbers and an hour at a time. Start with world.stet and
  pair.stet. forecast.stet looks ahead for the viewer, and the birds may not use it.
  departures.stet, census.stet and round.stet look back for the viewer.
- **The laws** are in rules/ too. [laws.stet](site/src/rules/laws.stet) is for one pair, and says
  where a new law goes. [flock_laws.stet](site/src/rules/flock_laws.stet) is for them all,
  [shore_laws.stet](site/src/rules/shore_laws.stet) is for the rings, and
  [world_laws.stet](site/src/rules/world_laws.stet) ties those to the lakes. The other claims stand
  beside the code that keeps them.
- **scene/** draws the world, and changes nothing in it. Start with scene.stet. There are no images,
  since a shader cuts out each shape.
- **panels/** has the text and the controls, and **notices/** has the notices.
- **The files at the top** join these up. game.stet holds the running world, viewpoint.stet the
  camera, and frames.stet the loop that draws. presses.stet says what a press means. Whatever lies
  over the map goes inside stage.stet's `Stage` or `Panels`, or it hides a finger.
- **The tests' helpers** are in tabs.tests for the page, and in rules/fixtures.tests for the rules.

The page uses Stet's look, icons, dialog, menus, toasts, tooltips, shortcuts, data table and
gestures. It leaves out extra/zoomable, which scales a finished picture and takes a drag for
panning. Here a drag makes rain, and the GPU draws the map afresh at each zoom, so it uses
extra/gestures directly.
