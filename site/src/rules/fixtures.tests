// The pairs, flocks, colonies and worlds that tests begin from. Only a module's own tests may set
// its fields, so a few functions that do just that are at the top of pair.tests, flock.tests and
// world.tests.
import ./activity { Activity, Nest, Site, Visit, first_site }
import ./atlas { Lake, Spot }
import ./calendar { Hour, hours_per_day, hours_per_year }
import ./colony { Colony, Fate, Scrape, Shore }
import ./fat { most_fat }
import ./flock { Flock, flock_of, founding_pairs }
import ./judgment { Optimism }
import ./news { News }
import ./pair { Pair, Sight, coastal_fat, restage }
import ./storm { Storm }
import ./weather { Weather }
import ./world { World, flood, set_flock, set_shore }

// ---- Pairs ----

// A pair from the Coorong that has finished no visits. Unless you say otherwise, it's three years
// old in hour 0, and rests there with the fat that a coast gives.
pub fn a_pair(
  id: Size = 0,
  activity: Activity = :resting(:coorong),
  mg: Size = coastal_fat,
  optimism: Optimism = 100,
  fledged: Hour = -3 * hours_per_year,
) -> Pair {
  var pair = Pair.on_coast(id, :coorong, optimism, fledged)
  restage(edit pair, activity, mg)
  pair
}

pub fn nesting_at_frome(optimism: Optimism = 100) -> Pair {
  nest = Nest { lake: :frome, site: first_site, laid: 0, eggs: 3, estimate: 2000 }
  a_pair(activity: :nesting(nest), optimism: optimism)
}

// A well-fed pair that saw this depth at Frome three days before hour 0.
pub fn watching_frome(optimism: Optimism, depth_seen: Size) -> Pair {
  visit = Visit { lake: :frome, arrived: -72, looked: -72, depth_seen }
  a_pair(activity: :judging(visit), mg: most_fat, optimism: optimism)
}

// Has a well-fed pair watch Frome fall by 10 cm to this depth, and make up its mind in this hour.
pub fn let_down(edit pair: Pair, depth: Size, now: Hour, news: [News]) {
  visit = Visit { lake: :frome, arrived: now - 72, looked: now - 72, depth_seen: depth + 100_000 }
  restage(edit pair, :judging(visit), most_fat)
  expect pair.pass_hour(now, Sight { depth, ration: 300 }, news)
    == some(:passed_over(:frome, :water_too_brief))
}

pub fn sent(take pair: Pair, lake: Lake) -> Pair {
  pair.send_to(lake)
  pair
}

// ---- Flocks ----

// 240 pairs. All but the leaders fledged in this hour, so they're too young to leave the coast.
pub fn a_flock(leaders: [Pair], now: Hour, seed: Int = 1) -> Flock {
  var pairs = List.filled_by(founding_pairs, id => a_pair(id: id, fledged: now))
  for pair in leaders { pairs[pair.id] = pair }
  flock_of(pairs, seed)
}

// ---- Colonies ----

pub const dried = Fate.abandoned(9, :lake_dried)
pub const starved = Fate.abandoned(9, :shrimp_gave_out)

// A colony at Frome whose nests each have three eggs, and a bet of 60 days.
pub fn colony_of(fates: [Fate]) -> Colony {
  scrapes = fates.map(fate => Scrape { laid: 0, eggs: 3, estimate: 1440, fate })
  Colony { lake: :frome, number: 0, founded: 0, scrapes }
}

pub fn nest_on(edit shore: Shore, eggs: Int) -> Nest {
  site = shore.free_site() else panic("the shore is full")
  nest = Nest { lake: shore.lake, site, laid: 7, eggs, estimate: 1300 }
  shore.add_nest(nest)
  nest
}

// ---- Passing time ----

pub fn rain(edit world: World, lake: Lake, hours: Int) {
  for _ in 0..hours {
    world.pass_hour([Storm { id: 0, at: lake.spot(), strength: 100 }])
  }
}

pub fn pass_days(edit world: World, days: Int) {
  for _ in 0..days * hours_per_day { world.pass_hour([]) }
}

// Lets the world run on under this sky, as the page does.
pub fn pass_hour_under(edit world: World, edit sky: Weather) {
  sky.pass_hour()
  world.pass_hour(sky.storms())
}

pub fn pass_days_under(edit world: World, edit sky: Weather, days: Int) {
  for _ in 0..days * hours_per_day { pass_hour_under(edit world, edit sky) }
}

// ---- Worlds ----

// No pair will leave its coast for 180 days.
pub fn world_of_young_pairs() -> World {
  var world = World(1)
  set_flock(edit world, a_flock([], 0))
  world
}

// The page's world, with wild storms off, this many days after it and its opening storm began.
pub fn after_the_opening_storm(days: Int) -> (World, Weather) {
  var world = World(1), sky = Weather(1)
  sky.is_wild = false
  sky.pour(Spot { x: Lake.kati_thanda.x - 20, y: Lake.kati_thanda.y - 30 }, 56)
  pass_days_under(edit world, edit sky, days)
  (world, sky)
}

// A new world, this many days after the start of its only rain, which is 30 hours on Kumpupintil.
pub fn after_rain_on_kumpupintil(days: Int) -> World {
  var world = World(1), sky = Weather(1)
  sky.is_wild = false
  sky.pour(Lake.kumpupintil.spot(), 30)
  pass_days_under(edit world, edit sky, days)
  world
}

// It's 9 in the morning, two days after Frome and Kati Thanda rose to 60 cm. Pair 0 rests at the
// Coorong with 112 g.
pub fn two_days_after_two_floods() -> World {
  var world = world_of_young_pairs()
  for _ in 0..8 { world.pass_hour([]) }
  for lake in [Lake.frome, Lake.kati_thanda] { flood(edit world, lake, 60) }
  for _ in 0..49 { world.pass_hour([]) }
  set_flock(edit world, a_flock([a_pair(mg: 112_000)], world.now))
  world
}

// Woods, this many days after it was filled. Its one colony has 49 gold places, and its first three
// are in use by nests that are 15 days old. The newcomers will make up their minds in the next
// hour.
pub fn woods_with_three_nests(days: Int, newcomers: Int) -> World {
  var world = world_of_young_pairs(), shore = Shore(:woods), activities = List<Activity>()
  rain(edit world, :woods, 100)
  pass_days(edit world, days)
  for place in 0..52 {
    site = Site { colony: 0, place }
    nest = Nest { lake: :woods, site, laid: world.now - 15 * 24, eggs: 2, estimate: 1200 }
    shore.add_nest(nest)
    if place < 3 { activities.push(:nesting(nest)) } else { shore.end_nest(nest, :raised(0)) }
  }

  // They've seen the water fall so little that they expect it to last.
  depth_seen = world.wetland(:woods).basin.depth + 1000
  visit = Visit { lake: :woods, arrived: world.now - 71, looked: world.now - 71, depth_seen }
  activities.extend(List.filled(newcomers, Activity.judging(visit)))
  pairs =
    List.filled_by(activities.size, id => a_pair(id: id, activity: activities[id], mg: most_fat))
  set_shore(edit world, shore)
  set_flock(edit world, a_flock(pairs, world.now))
  world
}
