# Reviews

## 9 January 2027, at 7747556

I found one small bug, in the picture, and none in the rules.

### What I tried

- **The rules,** for 42 years in three worlds, from sparse rain to a storm every two days, with
  10,006 pairs sent to lakes at random and some choices taken back. Checks of my own watched each
  hour's fares, estimates, news, ages, deaths and choices, and each day I made the sentences of
  every card. None failed, and nothing panicked.
- **The forecast,** against what then happened, after 30 single storms on three lakes. It never
  called a lost nest safe unless pairs were still coming or making up their minds.
- **The page,** in Chromium on a software GPU, from 360 by 640 to 1280 by 800. I sent pairs by
  mouse and touch, moved through the list by keys, and left it open while a pair set out and while
  one died. I opened a sheet while holding a storm, pressed keys behind the field guide, sorted "The
  colonies", took 225 random steps, and rained on all ten lakes for three years. I had no real GPU
  or phone.

### The bug

**On a phone, one lake's badge hides part of another's, which then shows a wrong number.**

- Input: at 390 by 780, in a new world at the fast pace, use "Rain here" on Kati Thanda eight times,
  36 days apart, so that it has five rings. After another 36 days use it once on Gairdner, show the
  whole map, and pause four days later, on 23 December.
- Right answer: Kati Thanda's badge reads "280 chicks", since it has that many.
- What it did: Gairdner's "38 days of water" lies over the first digit, so it reads "80 chicks". In
  the world with ten wet lakes, 111 chicks read as "11 chicks".

### For the owner to decide

Neither SPEC.md nor README.md rules these out.

1. **Should there be a way back to a pair that you've sent?** It may need rain at its lake, but
   pressing that lake's name replaces its card. On a touch screen any pinch closes the card too,
   and an upright phone has no zoom buttons. "Follow a pair" picks at random, so you can then
   hardly watch the bet or take the choice back.
2. **Should a sent pair go to a wet lake that has no fresh news?** Turn wild storms off in a new
   world. On 30 March, Kati Thanda has 66 cm and 63 days of water. A pair that I sent there that day
   went on to its coast, and was still waiting in July. Its card said why, but the list gives no
   sign of which lakes a pair can go to.
3. **Should a sent pair be spared when the flock is over 540?** In eight years of heavy rain, 178 of
   1,960 choices ended in the pair's death. In 43 of them it died in the hour that it landed on the
   coast, where its card had said that it would go "first".
4. **Should the forecast say when it may be too hopeful?** After 35 hours of rain on Woods and no
   other, 12 nests that it had as safe on day 28 were lost. README.md warns of this, and no card does.
5. **Should notices keep clear of the field guide?** At 960 by 600, three of them hid four of its
   keys and the top of Close. They also overlap Close at 1280 by 800, and the guide's text at 390 by
   780.
6. **Should a lake be fitted beside its card in wider windows?** At 768 by 1024 the card hides about
   a third of Kumpupintil and its ring, and at 960 by 600 the eastern edge of that ring.
7. **Is rain on a large colony fast enough?** Holding a storm over Kati Thanda's 96 nests for 15 days
   added 15 s to a page test, or about 40 ms for each of the world's hours. That's one run, with
   drawing off, but at a day a second it would leave no time to spare.

## 9 January 2027, a second look, at bfb4ffb

I found two small bugs, one in the rules and one in the notices. No code has changed since the
review above, so its bug and its questions still stand.

### What I tried

- **The rules:** a storm held over the turn of each of the twelve months, and one held for 170 days;
  droughts of 7 and 21 years, and the rain after them; more rain on eight colonies, which saved every
  nest that was at risk and cost none; and rain at the head of each of the 30 creeks, after which
  each lake dried in the very hour that was forecast.
- **The page,** in Chromium on a software GPU: losing the GPU and hiding the tab while holding a
  storm, a storm dragged while paused, `R` held down, a double click, three fingers, a canceled
  touch, a touch that closes the list of lakes, a reload, and rain on all ten lakes in one hour. I
  looked at it on small and sideways phones, at 1700 by 480, and with no GPU. Nothing panicked. I had
  no real GPU or phone.

### The bugs

**1. Pairs stop waiting and nest under a held storm, as each month from August to January begins.**

- Input: in a new world, turn wild storms off. On 11 July, press on the middle of Kati Thanda, and
  hold the storm there for 26 seconds at the usual pace.
- Right answer: no pair nests until you let go. README.md says "Pairs wait for the water to fall,
  however long a storm is held", and the lake is spilling over its brim from 17 July on.
- What it did: 230 pairs were waiting on 29 July. By 5 August, still under the storm, 96 had nested
  and 134 had moved on as crowded. The card read "149 cm of 150" all that time, and the depth had
  changed by only 0.05 mm. In the rules alone, the same storm gave 96 nests in each of those six
  months, and none in the other six.

**2. When several colonies begin together, one's notice may never be shown.**

- Input: pause a new world in its first few hours, use "Rain here" once on each of the ten lakes,
  and press Fast.
- Right answer: five colonies begin on 9 and 10 March, so there are five notices of first eggs.
  README.md says that each colony has "its own notices".
- What it did: it showed Frome's, and half a second later Ballard's, Kumpupintil's and Carnegie's in
  its place. I read the notices ten times a second, and Kati Thanda's never appeared, though its
  colony was the largest. "The colonies" had all five rows.

### For the owner to decide

1. **Should a double click on a lake's name make rain?** With two clicks on "Amadeus", 150 ms apart,
   the first opens its card and the name slides away. The second lands on the map, makes a storm
   that can't be taken back, and turns the wild storms off.
2. **Should the arrow keys scroll a pair's card?** Click its text and press Down, and the card closes.
   As the review above says, there's then no way back to that pair.
3. **Should good rain lift the flock sooner after a long drought?** After seven years with only the
   opening storm, I filled Kati Thanda every 180 days. In two years 1,168 young were raised, and at
   each half year there were still just 120 pairs. Nothing on the page says why.
4. **Should the smallest phones be fitted?** At 568 by 320 a pair's card hides the pair that you're
   following, and at 640 by 360 half of its circle. At 320 by 568 the opening hint covers the south
   coast's birds and Frome's name.

## Since then

The three bugs above are fixed. A double click on a name now makes no rain, and "Follow a sent pair"
leads back to a pair that you've sent. On the other questions, the owner chose to keep the program
as it was built.
