import ./activity { first_site }
import ./fat { most_fat }
import ./fixtures { a_pair, let_down, nesting_at_frome, sent, watching_frome }

// This is for fixtures.tests, which can't set a pair's fields.
pub fn restage(edit pair: Pair, activity: Activity, mg: Size) {
  pair = Pair { ..pair, activity, reserve: Reserve.of(mg) }
}

const frome_flooded = News { lake: :frome, sent: 0, depth: 900_000 }

// Lives beside a lake that starts this deep and falls 10 mm a day, until the pair leaves it.
fn visit_frome(edit pair: Pair, mm: Size, ration: Size = 300) -> List<(Hour, Event)> {
  var events = List<(Hour, Event)>()
  for now in 0..200 * hours_per_day {
    depth = max(mm * 1000 - now * 10_000 / hours_per_day, 0)
    sight = Sight { depth, ration, free_site: first_site }
    if pair.pass_hour(now, sight, [frome_flooded]) is some(event) { events.push((now, event)) }
  }

  events
}

test "a pair flies to a deep lake, raises its chicks in fifty days, and goes home" {
  var pair = a_pair()
  [(laid_at, :laid(nest)), (raised_at, :raised(_))] =
    visit_frome(edit pair, 900) else panic("no chicks")

  // It leaves on its first evening after the news, flies for 56 hours, and watches for 72.
  expect laid_at == 89 + 56 + 72 and raised_at - laid_at == 50 * 24
  expect nest.eggs == 4 and pair.activity == :resting(:coorong)
  expect (pair.reserve.on_flights, pair.reserve.on_eggs) == (30_500, 48_000)
}

test "a pair is in the air for 56 hours on its way to Frome, and neither eats nor burns any more" {
  var pair = a_pair(), hours_aloft = 0
  for now in 0..200 {
    before = copy pair
    _ = pair.pass_hour(now, Sight { depth: 900_000, ration: 300 }, [frome_flooded])
    if before.activity is :flying(_) {
      hours_aloft += 1
      expect pair.reserve == before.reserve
    }
  }

  expect hours_aloft == 56 and pair.activity is :judging(_)
}

test "at a doubtful lake, a wary pair moves on, while a bold one nests and has to walk away" {
  var wary = a_pair(), bold = a_pair(optimism: 135)
  expect visit_frome(edit wary, 560) is [(_, :passed_over(:frome, :water_too_brief))]
  expect visit_frome(edit bold, 560) is [(_, :laid(_)), (1249, :walked_away(_, :lake_dried))]
  expect wary.reserve.on_eggs == 0 and bold.reserve.on_eggs == 48_000
}

test "a pair that finds the lake dry leaves at once, and doesn't heed the same news again" {
  var pair = a_pair(optimism: 135)
  expect visit_frome(edit pair, 0) is [(146, :passed_over(:frome, :water_too_brief))]
}

test "news that set out before a pair left a lake is no news, but an hour later it is" {
  sent = each(146, 147)
  var pair = a_pair(optimism: 135)
  expect visit_frome(edit pair, 0) is [(146, :passed_over(:frome, _))]

  // Hour 305 is one of its restless evenings.
  for now in 300..310 {
    _ = pair.pass_hour(now, Sight {}, [News { ..frome_flooded, sent }])
  }

  expect (pair.activity.place() == :lake(:frome)) == (sent == 147)
}

test "a pair gives up on a lake that has too few shrimp" {
  var pair = a_pair()
  expect visit_frome(edit pair, 1100, ration: 100) is [(_, :passed_over(:frome, :food_scarce))]
}

test "chicks that can't find food are given up, though the water lasts" {
  var pair = nesting_at_frome()
  expect visit_frome(edit pair, 1100, ration: 20) is [(480, :walked_away(_, :shrimp_gave_out))]
}

test "eggs are given up in the hour that the lake dries, and the pair's flight says so" {
  var pair = nesting_at_frome()
  expect pair.pass_hour(1, Sight { depth: 40_000, ration: 300 }, []) is none
  expect pair.pass_hour(2, Sight { depth: 39_999, ration: 300 }, [])
    is some(:walked_away(_, :lake_dried))
  expect pair.activity.flight()?.errand == Errand.walked_away
}

test "chicks that starve on 3.9 cm are lost because the lake dried, and on 4 cm to the shrimp" {
  (depth, loss) = each((39_000, Loss.lake_dried), (40_000, Loss.shrimp_gave_out))
  var pair = nesting_at_frome()
  expect pair.pass_hour(480, Sight { depth, ration: 20 }, []) is some(:walked_away(_, cause))
    and cause == loss
}

test "underfed chicks fly late, as soon as they've put on their fare to the sea" {
  // They hatch at hour 480 and gain 10 mg an hour, and the flight from Frome takes 15.25 g.
  var pair = nesting_at_frome()
  [(hour, :raised(nest))] = visit_frome(edit pair, 1100, ration: 60) else panic("no chicks")
  expect hour == 479 + 1525 and nest.young_fat.left == 15_250

  young = Pair.fledge(1, :shark_bay, 100, nest, hour)
  expect young.activity.place() == :coast(:coorong) and young.reserve.left == 0
}

test "a lost nest costs 15 points of optimism in that hour, whatever the reason, down to 70%" {
  (before, after) = each((110, 95), (80, 70), (70, 70))
  sight = each(Sight { depth: 0, ration: 300 }, Sight { depth: 500_000, ration: 0 })
  var pair = nesting_at_frome(optimism: before)
  expect pair.pass_hour(480, sight, []) is some(:walked_away(_, _)) and pair.optimism == after
}

test "raising young adds 3 points of optimism, up to 135%" {
  (before, after) = each((110, 113), (134, 135))
  var pair = nesting_at_frome(optimism: before)
  expect visit_frome(edit pair, 1100) is [(_, :raised(_))] and pair.optimism == after
}

test "moving on leaves a pair's optimism as it was" {
  (mm, ration) = each((0, 300), (400, 300), (1100, 100))
  var pair = a_pair(optimism: 110)
  expect visit_frome(edit pair, mm, ration: ration) is [(_, :passed_over(_, _))]
  expect pair.optimism == 110
}

test "at a lake that falls from 55 cm to 52, a pair at 110% nests and one at 95% moves on" {
  sight = Sight { depth: 520_000, ration: 300, free_site: first_site }
  var hopeful = watching_frome(110, 550_000), chastened = watching_frome(95, 550_000)
  expect hopeful.pass_hour(0, sight, []) is some(:laid(nest)) and nest.estimate / 24 == 52
  expect judgment.estimate_life(550_000, 520_000, 95).map(hours => hours / 24) == 45

  // That's its reason even if the shore is also full.
  free_site = each(some(first_site), none)
  expect chastened.pass_hour(0, Sight { ..sight, free_site }, [])
    == some(:passed_over(:frome, :water_too_brief))
}

// Whether the pair would leave the coast on fresh news of this depth, in this hour.
fn would_follow(pair: Pair, lake: Lake, mm: Size, now: Hour) -> Bool {
  var rested = Pair { ..pair, activity: :resting(:coorong), reserve: Reserve.of(most_fat) }
  rested.follow_news(:chasing_rain, now, [News { lake, sent: now - 90, depth: mm * 1000 }])
}

test "a pair that finds 52 cm too brief ignores news of 52 cm as it leaves, and follows 52.1" {
  depth = each(520_000, 521_000)
  var pair = a_pair(optimism: 95)
  let_down(edit pair, 520_000, 0, [News { lake: :gairdner, sent: -90, depth }])
  expect pair.activity.place() == if depth == 521_000 { :lake(:gairdner) } else { :coast(:coorong) }
}

test "it ignores such news from any lake, until the very hour that 180 days have passed" {
  lake = each(Lake.frome, Lake.woods)
  var pair = a_pair(optimism: 95)
  let_down(edit pair, 520_000, 0, [])
  expect [160, 520, 521].map(mm => would_follow(pair, lake, mm, 180 * 24 - 1))
    == [false, false, true]
  expect would_follow(pair, lake, 160, 180 * 24)
}

test "being crowded out, going hungry or nesting leaves the memory of brief water as it was" {
  (ration, free_site) = each((300, none), (100, some(first_site)), (300, some(first_site)))
  var pair = a_pair(optimism: 95)
  let_down(edit pair, 520_000, 0, [])
  for now in 1..170 * 24 {
    sight = Sight { depth: max(1_400_000 - now * 300, 0), ration, free_site }
    _ = pair.pass_hour(now, sight, [News { ..frome_flooded, sent: 1 }])
  }

  expect pair.last_left[:frome] > 0 and pair.letdown == Letdown { depth: 520_000, hour: 0 }
}

test "news of 80 cm always counts, and a later letdown replaces the first and starts the count again" {
  var pair = a_pair(optimism: 95)
  let_down(edit pair, 850_000, 0, [])
  expect [799, 800].map(mm => would_follow(pair, :woods, mm, 200)) == [false, true]

  let_down(edit pair, 300_000, 1000, [])
  expect [300, 310].map(mm => would_follow(pair, :woods, mm, 1200)) == [false, true]
  expect [4319, 4320].map(hours => would_follow(pair, :woods, 300, 1000 + hours)) == [false, true]
}

test "a dry lake replaces the memory too" {
  var pair = a_pair(optimism: 95)
  let_down(edit pair, 520_000, 0, [])
  let_down(edit pair, 0, 500, [])
  expect would_follow(pair, :woods, 160, 700)
}

test "news that a pair is ignoring doesn't keep it from a lake that has since sent deeper news" {
  var pair = a_pair(optimism: 95)
  news = [160_000, 640_000, 320_000].map(depth => News { lake: :woods, sent: -90, depth })
  let_down(edit pair, 520_000, 0, news)
  expect pair.activity.place() == :lake(:woods)
}

test "a pair that has finished six visits remembers the last five, newest first" {
  var pair = a_pair(optimism: 95)
  for now in 1..=6 { let_down(edit pair, 300_000, now * 100, []) }
  expect pair.past_visits.map(visit => visit.left) == [600, 500, 400, 300, 200]
}

test "without news, a pair stays on its coast" {
  var pair = a_pair(optimism: 135)
  for now in 0..2000 { expect pair.pass_hour(now, Sight {}, []) is none }
  expect pair.activity == :resting(:coorong) and pair.reserve.left == coastal_fat
}

// The hour in which a well-fed pair leaves for a full lake, whose news reaches it before hour 100.
fn departure(fledged: Hour) -> Hour? {
  var pair = a_pair(fledged: fledged)
  for now in 100..300 {
    _ = pair.pass_hour(now, Sight {}, [frome_flooded])
    if pair.activity is not :resting(_) { return now }
  }

  none
}

test "a pair stays on the coast at 179 days, and from 180 leaves as any other would" {
  // It's restless in hours 161 and 233.
  expect departure(-360 * 24) == 161
  expect departure(161 - 179 * 24) == 233
  expect departure(162 - 180 * 24) == 233
  expect departure(161 - 180 * 24) == 161
}

// The hour from 1 on in which a pair on the coast sets out, which has to be for its chosen lake.
fn sets_out(take pair: Pair, news: [News]) -> Hour? {
  lake = pair.sent_to else panic("it should have been sent somewhere")
  for now in 1..200 * hours_per_day {
    _ = pair.pass_hour(now, Sight {}, news)
    if pair.activity is :flying(flight) {
      expect (flight.to, flight.errand, pair.sent_to) == (:lake(lake), :chasing_rain, none)
      return now
    }
  }

  expect pair.sent_to == lake
  none
}

const woods_flooded = News { lake: :woods, sent: -200, depth: 1_100_000 }

test "a pair that's sent to Frome leaves as its news comes, and for no other lake if none does" {
  pair = sent(a_pair(), :frome)
  expect sets_out(pair, [woods_flooded, frome_flooded]) == 26
  expect sets_out(pair, [woods_flooded]) is none
}

test "a young pair that's sent to a lake leaves in the hour that it's 180 days old" {
  pair = sent(a_pair(fledged: 100 - 180 * 24), :frome)
  expect sets_out(pair, [frome_flooded]) == 100
}

test "a pair that's sent to a lake whose news it's ignoring waits for deeper news, or 180 days" {
  var pair = a_pair(optimism: 95)
  let_down(edit pair, 520_000, 0, [])
  pair = sent(Pair { ..pair, activity: :resting(:coorong) }, :woods)
  expect [520_000, 521_000].map(depth => sets_out(pair, [News { ..woods_flooded, depth }]))
    == [180 * 24, 1]
}

test "a thin pair that's sent to Frome leaves once it has the 30.5 g to get there and back" {
  // It gains 90 mg in an hour.
  (mg, hour) = each((30_410, 1), (30_409, 2), (0, 339))
  pair = sent(a_pair(mg: mg), :frome)
  expect sets_out(pair, [News { ..frome_flooded, sent: -90 }]) == hour
}

test "the fat that a coast gives will take a pair to any lake that it's sent to" {
  (coast, lake) = (each(Coast.all), each(Lake.all))
  pair = sent(Pair.on_coast(0, coast, 100, -360 * 24), lake)
  expect sets_out(pair, [News { ..woods_flooded, lake }]) == 1
}

test "a pair can be sent back to a lake on the news that first took it there" {
  var pair = a_pair()
  expect visit_frome(edit pair, 1100, ration: 100) is [(_, :passed_over(:frome, _))]
  expect sets_out(sent(pair, :frome), [frome_flooded]) == 26
}

test "a pair can't be sent to the lake that it's at or bound for, and keeps the earlier choice" {
  flight = Flight { from: :coast(:coorong), to: :lake(:frome), left: 0, errand: :chasing_rain }
  pair = each(
    nesting_at_frome(),
    watching_frome(100, 1),
    a_pair(activity: :flying(flight), mg: most_fat),
  )
  expect sent(pair, :frome).sent_to is none
  expect sent(sent(pair, :woods), :frome).sent_to == Lake.woods
}

test "a pair that's sent elsewhere while it flies to Frome nests there, and goes home first" {
  flight = Flight { from: :coast(:coorong), to: :lake(:frome), left: 0, errand: :chasing_rain }
  var pair = sent(a_pair(activity: :flying(flight), mg: most_fat), :woods)
  expect visit_frome(edit pair, 900) is [(128, :laid(_)), (1328, :raised(_))]
  expect (pair.activity, pair.sent_to) == (:resting(:coorong), Lake.woods)
}

test "a pair that moves on and can't yet go to its lake makes for the coast, and keeps the choice" {
  // Gairdner has sent no news, the pair now ignores Amadeus's, and Woods takes 75 g there and back.
  lake = each(Lake.gairdner, Lake.amadeus, Lake.woods)
  news = [(Lake.yamma_yamma, 900_000), (Lake.amadeus, 520_000), (Lake.woods, 900_000)].map(
    ((flooded, depth)) => News { lake: flooded, sent: -200, depth }
  )
  var own = Pair { ..watching_frome(95, 550_000), reserve: Reserve.of(72_000) }
  var pair = sent(own, lake)
  sight = Sight { depth: 520_000, ration: 300 }
  expect pair.pass_hour(0, sight, news) == own.pass_hour(0, sight, news)
  expect own.activity.place() == :lake(:yamma_yamma)
  expect (pair.activity.place(), pair.sent_to) == (:coast(:coorong), lake)
}

test "a pair at 95% that was sent to a lake finds it too brief, and then chooses its own again" {
  var pair = sent(a_pair(mg: 112_000, optimism: 95), :frome)
  news = [News { ..frome_flooded, sent: -90 }, News { ..woods_flooded, lake: :gairdner }]

  // It lands in hour 56, and looks again in hour 128.
  for now in 0..128 {
    expect pair.pass_hour(now, Sight { depth: 550_000, ration: 300 }, news) is none
  }

  sight = Sight { depth: 520_000, ration: 300, free_site: first_site }
  expect pair.activity is :judging(visit)
    and judgment.estimate_life(visit.depth_seen, sight.depth, pair.optimism) is some(hours)
    and hours / 24 == 45
  expect pair.pass_hour(128, sight, news) == some(:passed_over(:frome, :water_too_brief))
  expect (pair.activity.place(), pair.sent_to) == (:lake(:gairdner), none)
}
