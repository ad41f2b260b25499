# Reviews

## 9 January 2027, at 7747556

I found one small bug, in the picture, and none in the rules.

### What I tried

- **The rules,** for 42 years in three worlds, from sparse rain to a storm every two days, with
  10,006 pairs sent to lakes at random and some choices taken back. Checks of my own watched each
  hour's fares, estimates, news, ages, deaths and choices, and each day I made the sentences of
  every card. None failed, and nothing panicked.
- **The forecast,** against what then happened, after 30 single storms on three lakes. It never
  called a lost nest safe unless pairs were still coming or making up their minds.
- **The page,** in Chromium on a software GPU, from 360 by 640 to 1280 by 800. I sent pairs by
  mouse and touch, moved through the list by keys, and left it open while a pair set out and while
  one died. I opened a sheet while holding a storm, pressed keys behind the field guide, sorted "The
  colonies", took 225 random steps, and rained on all ten lakes for three years. I had no real GPU
  or phone.

### The bug

**On a phone, one lake's badge hides part of another's, which then shows a wrong number.**

- Input: at 390 by 780, in a new world at the fast pace, use "Rain here" on Kati Thanda eight times,
  36 days apart, so that it has five rings. After another 36 days use it once on Gairdner, show the
  whole map, and pause four days later, on 23 December.
- Right answer: Kati Thanda's badge reads "280 chicks", since it has that many.
- What it did: Gairdner's "38 days of water" lies over the first digit, so it reads "80 chicks". In
  the world with ten wet lakes, 111 chicks read as "11 chicks".

### For the owner to decide

Neither SPEC.md nor README.md rules these out.

1. **Should there be a way back to a pair that you've sent?** It may need rain at its lake, but
   pressing that lake's name replaces its card. On a touch screen any pinch closes the card too,
   and an upright phone has no zoom buttons. "Follow a pair" picks at random, so you can then
   hardly watch the bet or take the choice back.
2. **Should a sent pair go to a wet lake that has no fresh news?** Turn wild storms off in a new
   world. On 30 March, Kati Thanda has 66 cm and 63 days of water. A pair that I sent there that day
   went on to its coast, and was still waiting in July. Its card said why, but the list gives no
   sign of which lakes a pair can go to.
3. **Should a sent pair be spared when the flock is over 540?** In eight years of heavy rain, 178 of
   1,960 choices ended in the pair's death. In 43 of them it died in the hour that it landed on the
   coast, where its card had said that it would go "first".
4. **Should the forecast say when it may be too hopeful?** After 35 hours of rain on Woods and no
   other, 12 nests that it had as safe on day 28 were lost. README.md warns of this, and no card does.
5. **Should notices keep clear of the field guide?** At 960 by 600, three of them hid four of its
   keys and the top of Close. They also overlap Close at 1280 by 800, and the guide's text at 390 by
   780.
6. **Should a lake be fitted beside its card in wider windows?** At 768 by 1024 the card hides about
   a third of Kumpupintil and its ring, and at 960 by 600 the eastern edge of that ring.
7. **Is rain on a large colony fast enough?** Holding a storm over Kati Thanda's 96 nests for 15 days
   added 15 s to a page test, or about 40 ms for each of the world's hours. That's one run, with
   drawing off, but at a day a second it would leave no time to spare.
