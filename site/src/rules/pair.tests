import ./activity { first_site }

const frome_flooded = News { lake: :frome, sent: 0, depth: 900_000 }

// Lives beside a lake that starts this deep and falls 10 mm a day, until the pair leaves it.
fn visit_frome(edit pair: Pair, mm: Size, ration: Size = 300) -> List<(Hour, Event)> {
  var events = List<(Hour, Event)>()
  for now in 0..200 * hours_per_day {
    depth = max(mm * 1000 - now * 10_000 / hours_per_day, 0)
    sight = Sight { depth, ration, free_site: first_site }
    if pair.pass_hour(now, sight, [frome_flooded]) is some(event) { events.push((now, event)) }
  }

  events
}

fn from_coorong(optimism: Optimism) -> Pair { Pair.on_coast(0, :coorong, optimism, -360 * 24) }

test "a pair flies to a deep lake, raises its chicks in fifty days, and goes home" {
  var pair = from_coorong(100)
  [(laid_at, :laid(nest)), (raised_at, :raised(_))] =
    visit_frome(edit pair, 900) else panic("no chicks")

  // It leaves on its first evening after the news, flies for 56 hours, and watches for 72.
  expect laid_at == 89 + 56 + 72 and raised_at - laid_at == 50 * 24
  expect nest.eggs == 4 and pair.activity == :resting(:coorong)
  expect (pair.reserve.on_flights, pair.reserve.on_eggs) == (30_500, 48_000)
}

test "a pair is in the air for 56 hours on its way to Frome, and neither eats nor burns any more" {
  var pair = from_coorong(100), hours_aloft = 0
  for now in 0..200 {
    before = copy pair
    _ = pair.pass_hour(now, Sight { depth: 900_000, ration: 300 }, [frome_flooded])
    if before.activity is :flying(_) {
      hours_aloft += 1
      expect pair.reserve == before.reserve
    }
  }

  expect hours_aloft == 56 and pair.activity is :judging(_)
}

test "at a doubtful lake, a wary pair moves on, while a bold one nests and has to walk away" {
  var wary = from_coorong(100), bold = from_coorong(135)
  expect visit_frome(edit wary, 560) is [(_, :passed_over(:frome, :water_too_brief))]
  expect visit_frome(edit bold, 560) is [(_, :laid(_)), (1249, :walked_away(_, :lake_dried))]
  expect wary.reserve.on_eggs == 0 and bold.reserve.on_eggs == 48_000
}

test "a pair that finds the lake dry leaves at once, and doesn't heed the same news again" {
  var pair = from_coorong(135)
  expect visit_frome(edit pair, 0) is [(146, :passed_over(:frome, :water_too_brief))]
}

test "news that set out before a pair left a lake is no news, but an hour later it is" {
  sent = each(146, 147)
  var pair = from_coorong(135)
  expect visit_frome(edit pair, 0) is [(146, :passed_over(:frome, _))]

  // Hour 305 is one of its restless evenings.
  for now in 300..310 {
    _ = pair.pass_hour(now, Sight {}, [News { ..frome_flooded, sent }])
  }

  expect (pair.activity.place() == :lake(:frome)) == (sent == 147)
}

test "a pair gives up on a lake that has too few shrimp" {
  var pair = from_coorong(100)
  expect visit_frome(edit pair, 1100, ration: 100) is [(_, :passed_over(:frome, :food_scarce))]
}

pub fn nesting_at_frome(optimism: Optimism = 100) -> Pair {
  var pair = from_coorong(optimism)
  pair.activity =
    :nesting(Nest { lake: :frome, site: first_site, laid: 0, eggs: 3, estimate: 2000 })
  pair
}

test "chicks that can't find food are given up, though the water lasts" {
  var pair = nesting_at_frome()
  expect visit_frome(edit pair, 1100, ration: 20) is [(480, :walked_away(_, :shrimp_gave_out))]
}

test "eggs are given up in the hour that the lake dries, and the pair's flight says so" {
  var pair = nesting_at_frome()
  expect pair.pass_hour(1, Sight { depth: 40_000, ration: 300 }, []) is none
  expect pair.pass_hour(2, Sight { depth: 39_999, ration: 300 }, [])
    is some(:walked_away(_, :lake_dried))
  expect pair.activity.flight()?.errand == Errand.walked_away
}

test "chicks that starve on 3.9 cm are lost because the lake dried, and on 4 cm to the shrimp" {
  (depth, loss) = each((39_000, Loss.lake_dried), (40_000, Loss.shrimp_gave_out))
  var pair = nesting_at_frome()
  expect pair.pass_hour(480, Sight { depth, ration: 20 }, []) is some(:walked_away(_, cause))
    and cause == loss
}

test "underfed chicks fly late, as soon as they've put on their fare to the sea" {
  // They hatch at hour 480 and gain 10 mg an hour, and the flight from Frome takes 15.25 g.
  var pair = nesting_at_frome()
  [(hour, :raised(nest))] = visit_frome(edit pair, 1100, ration: 60) else panic("no chicks")
  expect hour == 479 + 1525 and nest.young_fat.left == 15_250

  young = Pair.fledge(1, :shark_bay, 100, nest, hour)
  expect young.activity.place() == :coast(:coorong) and young.reserve.left == 0
}

test "a lost nest costs 15 points of optimism in that hour, whatever the reason, down to 70%" {
  (before, after) = each((110, 95), (80, 70), (70, 70))
  sight = each(Sight { depth: 0, ration: 300 }, Sight { depth: 500_000, ration: 0 })
  var pair = nesting_at_frome(optimism: before)
  expect pair.pass_hour(480, sight, []) is some(:walked_away(_, _)) and pair.optimism == after
}

test "raising young adds 3 points of optimism, up to 135%" {
  (before, after) = each((110, 113), (134, 135))
  var pair = nesting_at_frome(optimism: before)
  expect visit_frome(edit pair, 1100) is [(_, :raised(_))] and pair.optimism == after
}

test "moving on leaves a pair's optimism as it was" {
  (mm, ration) = each((0, 300), (400, 300), (1100, 100))
  var pair = from_coorong(110)
  expect visit_frome(edit pair, mm, ration: ration) is [(_, :passed_over(_, _))]
  expect pair.optimism == 110
}

// A well-fed pair that saw this depth at Frome three days before hour 0.
pub fn watching_frome(optimism: Optimism, depth_seen: Size) -> Pair {
  visit = Visit { lake: :frome, arrived: -72, looked: -72, depth_seen }
  Pair { ..grown_pair(0, :judging(visit)), optimism }
}

test "at a lake that falls from 55 cm to 52, a pair at 110% nests and one at 95% moves on" {
  sight = Sight { depth: 520_000, ration: 300, free_site: first_site }
  var hopeful = watching_frome(110, 550_000), chastened = watching_frome(95, 550_000)
  expect hopeful.pass_hour(0, sight, []) is some(:laid(nest)) and nest.estimate / 24 == 52
  expect judgment.estimate_life(550_000, 520_000, 95).map(hours => hours / 24) == 45

  // That's its reason even if the shore is also full.
  free_site = each(some(first_site), none)
  expect chastened.pass_hour(0, Sight { ..sight, free_site }, [])
    == some(:passed_over(:frome, :water_too_brief))
}

// Has a well-fed pair watch Frome fall by 10 cm to this depth, and make up its mind in this hour.
pub fn let_down(edit pair: Pair, depth: Size, now: Hour, news: [News]) {
  visit = Visit { lake: :frome, arrived: now - 72, looked: now - 72, depth_seen: depth + 100_000 }
  pair = Pair { ..pair, activity: :judging(visit), reserve: Reserve.of(fat.most_fat) }
  expect pair.pass_hour(now, Sight { depth, ration: 300 }, news)
    == some(:passed_over(:frome, :water_too_brief))
}

// Whether the pair would leave the coast on fresh news of this depth, in this hour.
fn would_follow(pair: Pair, lake: Lake, mm: Size, now: Hour) -> Bool {
  var rested = Pair { ..pair, activity: :resting(:coorong), reserve: Reserve.of(fat.most_fat) }
  rested.follow_news(:chasing_rain, now, [News { lake, sent: now - 90, depth: mm * 1000 }])
}

test "a pair that finds 52 cm too brief ignores news of 52 cm as it leaves, and follows 52.1" {
  depth = each(520_000, 521_000)
  var pair = from_coorong(95)
  let_down(edit pair, 520_000, 0, [News { lake: :gairdner, sent: -90, depth }])
  expect pair.activity.place() == if depth == 521_000 { :lake(:gairdner) } else { :coast(:coorong) }
}

test "it ignores such news from any lake, until the very hour that 180 days have passed" {
  lake = each(Lake.frome, Lake.woods)
  var pair = from_coorong(95)
  let_down(edit pair, 520_000, 0, [])
  expect [160, 520, 521].map(mm => would_follow(pair, lake, mm, 180 * 24 - 1))
    == [false, false, true]
  expect would_follow(pair, lake, 160, 180 * 24)
}

test "being crowded out, going hungry or nesting leaves the memory of brief water as it was" {
  (ration, free_site) = each((300, none), (100, some(first_site)), (300, some(first_site)))
  var pair = from_coorong(95)
  let_down(edit pair, 520_000, 0, [])
  for now in 1..170 * 24 {
    sight = Sight { depth: max(1_400_000 - now * 300, 0), ration, free_site }
    _ = pair.pass_hour(now, sight, [News { ..frome_flooded, sent: 1 }])
  }

  expect pair.last_left[:frome] > 0 and pair.letdown == Letdown { depth: 520_000, hour: 0 }
}

test "news of 80 cm always counts, and a later letdown replaces the first and starts the count again" {
  var pair = from_coorong(95)
  let_down(edit pair, 850_000, 0, [])
  expect [799, 800].map(mm => would_follow(pair, :woods, mm, 200)) == [false, true]

  let_down(edit pair, 300_000, 1000, [])
  expect [300, 310].map(mm => would_follow(pair, :woods, mm, 1200)) == [false, true]
  expect [4319, 4320].map(hours => would_follow(pair, :woods, 300, 1000 + hours)) == [false, true]
}

test "a dry lake replaces the memory too" {
  var pair = from_coorong(95)
  let_down(edit pair, 520_000, 0, [])
  let_down(edit pair, 0, 500, [])
  expect would_follow(pair, :woods, 160, 700)
}

test "news that a pair is ignoring doesn't keep it from a lake that has since sent deeper news" {
  var pair = from_coorong(95)
  news = [160_000, 640_000, 320_000].map(depth => News { lake: :woods, sent: -90, depth })
  let_down(edit pair, 520_000, 0, news)
  expect pair.activity.place() == :lake(:woods)
}

test "a pair that has finished six visits remembers the last five, newest first" {
  var pair = from_coorong(95)
  for now in 1..=6 { let_down(edit pair, 300_000, now * 100, []) }
  expect pair.past_visits.map(visit => visit.left) == [600, 500, 400, 300, 200]
}

test "without news, a pair stays on its coast" {
  var pair = from_coorong(135)
  for now in 0..2000 { expect pair.pass_hour(now, Sight {}, []) is none }
  expect pair.activity == :resting(:coorong) and pair.reserve.left == coastal_fat
}

// The hour in which a well-fed pair leaves for a full lake, whose news reaches it before hour 100.
fn departure(fledged: Hour) -> Hour? {
  var pair = Pair.on_coast(0, :coorong, 100, fledged)
  for now in 100..300 {
    _ = pair.pass_hour(now, Sight {}, [frome_flooded])
    if pair.activity is not :resting(_) { return now }
  }

  none
}

test "a pair stays on the coast at 179 days, and from 180 leaves as any other would" {
  // It's restless in hours 161 and 233.
  expect departure(-360 * 24) == 161
  expect departure(161 - 179 * 24) == 233
  expect departure(162 - 180 * 24) == 233
  expect departure(161 - 180 * 24) == 161
}

// A grown pair that has all the fat that it can carry.
pub fn grown_pair(id: Size, activity: Activity) -> Pair {
  Pair { ..from_coorong(100), id, activity, reserve: Reserve.of(fat.most_fat) }
}
