import ./activity { Flight, Nest, Visit }
import ./calendar { Month, hours_per_day }
import ./census { Census }
import ./colony { Colony }
import ./creeks
import ./fat
import ./fixtures {
  a_flock, a_pair, after_rain_on_kumpupintil, after_the_opening_storm, pass_days, pass_days_under,
  pass_hour_under, rain, two_days_after_two_floods, woods_with_three_nests, world_of_young_pairs,
}
import ./judgment { Reason }
import ./weather { Weather }

// These three are for fixtures.tests, which can't set a world's fields.
pub fn set_flock(edit world: World, take flock: Flock) { world.flock = flock }

pub fn set_shore(edit world: World, take shore: Shore) { world.shores[Int(shore.lake)] = shore }

pub fn flood(edit world: World, lake: Lake, cm: Size) {
  wetland.raise_to(edit world.wetlands[Int(lake)], cm)
}

// ---- What a flood leads to ----

// Kati Thanda's colonies, once a storm of this many hours has come and gone.
fn colonies_after_storm(hours: Int) -> List<Colony> {
  var world = World(1)
  rain(edit world, :kati_thanda, hours)
  pass_days(edit world, 100)
  world.shore(:kati_thanda).colonies
}

test "a shower draws birds, which all move on" {
  var world = World(1)
  rain(edit world, :kati_thanda, 35)
  pass_days(edit world, 10)
  expect world.flock.pairs.count(pair => pair.activity is :judging(_)) > 30
  pass_days(edit world, 40)
  expect world.flock.pairs.all(pair => pair.activity is :resting(_) and pair.reserve.on_eggs == 0)
}

test "a half-filled lake tempts a few pairs, which have to walk away" {
  [colony] = colonies_after_storm(55) else panic("there should be one colony")
  expect 10 < colony.nests_abandoned() < 60 and colony.nests_raised() == 0
}

test "a deep flood fills the shore with nests, and they all raise young" {
  [colony] = colonies_after_storm(100) else panic("there should be one colony")
  expect colony.nests_raised() == 96 and colony.nests_abandoned() == 0
}

test "with only the opening storm, Kati Thanda has 96 nests and raises 306 young" {
  (world, _) = after_the_opening_storm(120)
  [colony] = world.shore(:kati_thanda).colonies else panic("there should be one colony")
  expect (colony.scrapes.size, colony.young_raised()) == (96, 306)
}

test "young can be raised at every lake" {
  lake = each(Lake.all)
  var world = World(1)
  rain(edit world, lake, 100)
  pass_days(edit world, 100)
  expect world.shore(lake).colonies.sum(colony => colony.nests_raised()) >= lake.room / 2
}

test "a second storm saves a colony that was going to fail" {
  var world = World(1)
  rain(edit world, :kati_thanda, 55)
  pass_days(edit world, 30)
  gamblers = world.shore(:kati_thanda).nests_in_use
  rain(edit world, :kati_thanda, 90)
  pass_days(edit world, 45)
  expect gamblers > 10 and world.tally.nests_abandoned == 0
  expect world.tally.young_raised >= 2 * gamblers and world.flock.pairs.size > flock.founding_pairs
}

test "pairs that have flown further lay fewer eggs" {
  var world = World(1)
  rain(edit world, :kati_thanda, 80)
  pass_days(edit world, 25)
  var from_near = List<Int>(), from_far = List<Int>()
  for pair in world.flock.pairs {
    nest = pair.activity.nest() else continue
    if pair.home == :coorong { from_near.push(nest.eggs) }
    if pair.home == :esperance { from_far.push(nest.eggs) }
  }

  expect from_near.sum() * from_far.size > from_far.sum() * from_near.size
}

data Shower { lake: Lake, hours: u8, dry_days: Int where 0 <= it <= 40 }

test "whatever the rain, the books agree with the birds" (showers: [Shower; 3]) {
  set_time_limit(2m)
  var world = World(2)
  for shower in showers {
    rain(edit world, shower.lake, shower.hours)
    pass_days(edit world, shower.dry_days)
    for shore in world.shores {
      sites = world.flock.pairs
        .filter_map(pair => pair.activity.nest())
        .filter(nest => nest.lake == shore.lake)
        .map(nest => nest.site)
      expect sites.size == Set.of(sites).size == shore.nests_in_use
      expect sites.all(site => shore.colonies[site.colony].scrapes[site.place].fate is :in_use)
    }
  }

  colonies = world.shores.flat_map(shore => shore.colonies)
  eggs = colonies.sum(colony => colony.scrapes.sum(scrape => scrape.eggs))
  expect world.flock.pairs.sum(pair => pair.reserve.on_eggs) == eggs * fat.mg_per_egg
  expect world.tally.young_raised == colonies.sum(colony => colony.young_raised())
  expect world.tally.nests_abandoned == colonies.sum(colony => colony.nests_abandoned())
}

// ---- News, and setting out ----

test "birds know nothing of water that's still in the creeks" {
  var dry = World(1), wet = World(1)
  for _ in 0..24 {
    dry.pass_hour([])
    wet.pass_hour([Storm { id: 0, at: creeks.spot_of(:frome, 11), strength: 100 }])
  }

  expect wet.wetland(:frome).basin.reaches.sum() >= 24 * 700
  expect wet.flock.pairs == dry.flock.pairs
}

test "each pair leaves on its first restless evening after news of a second flood could reach it" {
  var world = World(1)
  rain(edit world, :frome, 24)
  pass_days(edit world, 90)
  expect world.flock.pairs.all(pair => pair.activity is :resting(_))

  // Nothing stirs for the old flood, though the lake has had rain. A pair is restless every 72
  // hours. One that found the old flood too brief waits for news of more than it saw then.
  var departures = 0, later_departures = 0
  for hour in 0..12 * hours_per_day {
    rain(edit world, :frome, 1)
    news = world.wetland(:frome).news
    for pair in world.flock.pairs {
      flight = pair.activity.flight() else continue
      if flight.left != world.now or flight.errand != :chasing_rain { continue }
      first_heeded = news.find_where(item => item.depth > (pair.letdown?.depth else 0))
      rank = first_heeded else panic("a pair left in hour {hour}, before any news that it heeds")
      since = world.now - news[rank].sent
      expect 0 <= since - 1 - atlas.km_between(flight.from, :lake(:frome)) / 24 < 72
      departures += 1
      if rank > 0 { later_departures += 1 }
    }
  }

  expect departures > 100 and 0 < later_departures < departures
}

test "the young pairs that the world begins with stay behind, until each is 180 days old" {
  var world = World(1), have_left = Set<Int>()
  young = world.flock.pairs.filter(pair => pair.fledged > -180 * 24).map(pair => pair.id)
  for day in 0..200 {
    // A small flood at each lake in turn keeps the news coming.
    if day % 10 == 0 {
      rain(edit world, Lake.all[day / 10 % 10], 24)
    } else {
      pass_days(edit world, 1)
    }

    for pair in world.flock.pairs {
      if pair.activity.place() is :coast(_) { continue }
      expect world.now - pair.fledged >= 180 * 24
      _ = have_left.add(pair.id)
    }
  }

  expect young.size == 23 and young.all(id => have_left.has(id))
}

test "a lake that's topped up every 15 days for two years never goes 45 days without a nest" {
  set_time_limit(2m)
  var world = World(1), sky = Weather(1), last_nest = 0
  sky.is_wild = false
  rain(edit world, :woods, 56)
  for hour in 1..=720 * hours_per_day {
    if hour % (15 * hours_per_day) == 0 { sky.pour(Lake.woods.spot(), 20) }
    pass_hour_under(edit world, edit sky)
    if world.flock.pairs.any(pair => pair.activity.nest()?.lake == Lake.woods) { last_nest = hour }
    expect hour - last_nest < 45 * hours_per_day
  }
}

// ---- Waiting, room and moving on ----

test "no pair nests or moves on under a storm held over the turn of a month, and then 96 nest" {
  set_time_limit(2m)
  month = each(Month.july, :august, :september, :october, :november, :december)
  var (world, sky) = after_the_opening_storm(Int(month) * 30 + 10)
  sky.hold(Lake.kati_thanda.spot())
  pass_days_under(edit world, edit sky, 26)
  expect world.shore(:kati_thanda).nests_in_use == 0
  expect world.departures.recent.is_empty()
  expect world.flock.pairs.count(pair => pair.activity is :judging(_)) > 96

  sky.let_go()
  pass_days_under(edit world, edit sky, 30)
  expect world.shore(:kati_thanda).nests_in_use == 96
}

test "with 3 of 52 nests in use, 49 pairs nest in a second ring, and the fiftieth is crowded out" {
  var world = woods_with_three_nests(15, 50)
  waters = world.wetlands.map(lake => Water { depth: lake.basin.depth, ration: 300 })
  events = world.flock.pass_hour(world.now + 1, waters, [], edit world.shores)
  expect events.filter_map(event => if event is :laid(nest) { nest.site } else { none })
    == List.filled_by(49, place => activity.Site { colony: 1, place })
  expect events[49..] == [:passed_over(:woods, :crowded)]
}

test "30 days after a short rain, 156 have moved on from Kumpupintil, and at 60 days none counts" {
  (days, counts) = each((30, [123, 26, 7]), (60, [0, 0, 0]))
  world = after_rain_on_kumpupintil(days)
  expect Reason.all.map(reason => world.departures.count(:kumpupintil, reason)) == counts
}

// ---- Sent pairs ----

// The flights that pair 0 begins in this many hours, each with the fat that it's then left with.
fn flights_in(edit world: World, hours: Int) -> List<(Flight, Size)> {
  var flights = List<(Flight, Size)>()
  for _ in 0..hours {
    world.pass_hour([])
    pair = world.flock.pairs[0]
    if pair.activity is :flying(flight) and flight.left == world.now {
      flights.push((flight, pair.reserve.left))
    }
  }

  flights
}

fn from_the_coorong(lake: Lake, left: Hour) -> Flight {
  Flight { from: :coast(:coorong), to: :lake(lake), left, errand: :chasing_rain }
}

test "a pair sent to Kati Thanda sets out in the next hour with 84.9 g, and lands 99 hours later" {
  var world = two_days_after_two_floods()
  world.send_pair(0, :kati_thanda)
  expect world.now % 24 == 9 and world.flock.pairs[0].activity == :resting(:coorong)
  expect flights_in(edit world, 100) == [(from_the_coorong(:kati_thanda, 58), 84_900)]
  pair = world.flock.pairs[0]
  expect pair.activity is :judging(visit) and visit.arrived == 58 + 99
  expect (pair.reserve.on_flights, pair.sent_to) == (27_100, none)
}

test "a pair sent to Kati Thanda and then to Frome makes one flight, of 15.25 g and 56 hours" {
  var world = two_days_after_two_floods()
  world.send_pair(0, :kati_thanda)
  world.send_pair(0, :frome)
  expect flights_in(edit world, 100) == [(from_the_coorong(:frome, 58), 112_000 - 15_250)]
  expect world.flock.pairs[0].activity is :judging(visit) and visit.arrived == 58 + 56
}

// This compares all but the flock's dice, which show in the young that it has raised.
fn are_alike(one: World, other: World) -> Bool {
  (one.now, one.tally, one.departures, one.almanac)
      == (other.now, other.tally, other.departures, other.almanac)
    and (one.wetlands, one.shores, one.flock.pairs)
      == (other.wetlands, other.shores, other.flock.pairs)
}

test "a year after a choice was taken back, the world is as if it had never been made" {
  set_time_limit(2m)
  var world = two_days_after_two_floods(), untouched = two_days_after_two_floods()
  world.send_pair(0, :frome)
  expect not are_alike(world, untouched)
  world.send_pair(0, none)
  var sky = Weather(1), same_sky = Weather(1)
  pass_days_under(edit world, edit sky, 360)
  pass_days_under(edit untouched, edit same_sky, 360)
  expect are_alike(world, untouched) and world.tally.young_raised > 0
}

test "a pair that's crowded out of Frome goes straight to the lake that it was sent to" {
  var world = world_of_young_pairs()
  flood(edit world, :frome, 120)
  pass_days(edit world, 15)
  flood(edit world, :kati_thanda, 120)
  flood(edit world, :yamma_yamma, 60)
  pass_days(edit world, 4)
  (looked, depth_seen) = (world.now, world.wetland(:frome).basin.depth)
  pass_days(edit world, 1)

  // Sixty other pairs fill the shore.
  visit = Visit { lake: :frome, arrived: looked, looked, depth_seen }
  var pairs = [a_pair(activity: :judging(visit), mg: 120_000)].list()
  for place in 0..60 {
    site = activity.Site { colony: 0, place }
    nest = Nest { lake: :frome, site, laid: world.now, eggs: 2, estimate: 1200 }
    world.shores[Int(Lake.frome)].add_nest(nest)
    pairs.push(a_pair(id: place + 1, activity: :nesting(nest), mg: fat.most_fat))
  }

  world.flock = a_flock(pairs, world.now)
  var unsent = copy world
  expect flights_in(edit unsent, 48) is [(own, _)] and own.to == :lake(:kati_thanda)

  world.send_pair(0, :yamma_yamma)
  [(flight, _)] = flights_in(edit world, 100) else panic("it should make one flight")
  expect flight == Flight {
    from: :lake(:frome),
    to: :lake(:yamma_yamma),
    left: looked + 72,
    errand: :moving_on,
  }

  expect atlas.km_between(flight.from, flight.to) == 788
  expect world.flock.pairs[0].reserve.on_flights == 19_700
  expect Reason.all.map(reason => world.departures.count(:frome, reason)) == [0, 1, 0]
}

test "a pair that's sent from its nest raises its young, goes home, and leaves an hour later" {
  var world = world_of_young_pairs()
  flood(edit world, :frome, 120)
  pass_days(edit world, 15)
  nest = Nest { lake: :frome, site: activity.first_site, laid: 360, eggs: 4, estimate: 1200 }
  world.shores[Int(Lake.frome)].add_nest(nest)

  // With this seed, two of the chicks live to join the flock.
  parents = a_pair(activity: :nesting(nest), mg: 60_000)
  world.flock = a_flock([parents], 360, seed: 2)
  world.send_pair(0, :kati_thanda)

  // The chicks fly in hour 1560, and their parents land 56 hours later.
  expect flights_in(edit world, 1616 - 240 - 1 - 360).is_empty()
  flood(edit world, :kati_thanda, 60)
  [(home, _)] = flights_in(edit world, 241) else panic("it should make one flight")
  expect home
    == Flight { from: :lake(:frome), to: :coast(:coorong), left: 1560, errand: :raised_young }
  expect world.flock.pairs[0].activity == :resting(:coorong)

  var pairs = copy world.flock.pairs
  expect pairs.size == 241 and pairs[240].fledged == 1560 and pairs[240].sent_to is none

  // They had this lake's shrimp to themselves, and a crowd would have left them with less.
  pair.restage(edit pairs[0], :resting(:coorong), 130_000)
  world.flock = a_flock(pairs[..1], world.now)
  expect flights_in(edit world, 1) == [(from_the_coorong(:kati_thanda, 1617), 130_000 - 27_100)]
}

test "with every pair sent to Frome as it fills, 60 nests raise young there and 95 at Kati Thanda" {
  var (world, sky) = after_the_opening_storm(0)
  sky.pour(Lake.frome.spot(), 56)
  for id in 0..240 { world.send_pair(id, :frome) }
  pass_days_under(edit world, edit sky, 120)
  expect world.flock.pairs.size == 295
  expect world.tally == Tally { young_raised: 488, nests_abandoned: 0 }
  expect [Lake.frome, Lake.kati_thanda].map(
    lake => world.shore(lake).colonies.sum(colony => colony.nests_raised())
  ) == [60, 95]
}

data Sending { id: u8, lake: Lake?, hours: u8 }

test "whoever is sent wherever, each pair's next lake is the last one chosen for it" (
  sendings: [Sending; 8],
) {
  set_time_limit(2m)
  var world = World(2), chosen = Map<Int, Lake>()
  for lake in [Lake.frome, Lake.woods, Lake.ballard, Lake.amadeus] { flood(edit world, lake, 50) }
  for sending in sendings {
    // A few pairs get them all, so that one choice often replaces another.
    id = Int(sending.id) % 3
    world.send_pair(id, sending.lake)
    match sending.lake {
      some(lake) => if world.flock.pairs[id].activity.place() != :lake(lake) { chosen[id] = lake }
      none => _ = chosen.swap_remove(id)
    }

    for _ in 0..sending.hours {
      world.pass_hour([])
      for pair in world.flock.pairs[..4] {
        if pair.activity is :flying(flight)
            and flight.left == world.now
            and flight.to is :lake(to) {
          expect chosen.swap_remove(pair.id) is not some(lake) or lake == to
        }

        expect pair.sent_to == chosen.get(pair.id)
      }
    }
  }
}

// ---- The flock over the years ----

test "a long drought thins the flock" {
  set_time_limit(2m)
  var world = World(1)
  pass_days(edit world, 4 * 360)
  expect world.flock.pairs.size == flock.fewest_pairs
}

test "four years of rain on three lakes make the flock bold, and kill no pair under 180 days old" {
  set_time_limit(4m)
  var world = World(1), sky = Weather(1), months = [Census.of(world.flock.pairs, 0)].list()
  sky.is_wild = false
  var deaths = 0, most_pairs = 0
  for hour in 0..4 * 360 * hours_per_day {
    if hour % 720 == 0 {
      for lake in [Lake.kati_thanda, Lake.amadeus, Lake.ballard] {
        sky.pour(lake.spot(), if hour == 0 { 56 } else { 20 })
      }
    }

    before = world.flock.pairs.map(pair => (pair.id, pair.fledged))
    pass_hour_under(edit world, edit sky)
    if world.now % 720 == 0 { months.push(Census.of(world.flock.pairs, world.now)) }
    most_pairs = max(most_pairs, world.flock.pairs.size)

    // Pairs keep their order, so those that don't turn up in it have died.
    var at = 0
    for (id, fledged) in before {
      if world.flock.pairs.get(at)?.id == id {
        at += 1
      } else {
        expect world.now - fledged >= 180 * hours_per_day
        deaths += 1
      }
    }
  }

  expect deaths > 200 and most_pairs > 540
  expect world.almanac.months == months and months.size == 49
  expect (months[0].wary, months[0].steady, months[0].bold) == (76, 83, 81)
  expect months[0].average_optimism().round() == 103.0 and months[48].average_optimism() > 115.0
}

test "left to wild storms for five years, some colonies thrive and some fail" {
  set_time_limit(4m)
  seed = each(1, 2, 3)
  var world = World(seed), sky = Weather(seed)
  pass_days_under(edit world, edit sky, 5 * 360)
  expect world.tally.young_raised > 1500 and world.tally.nests_abandoned > 300
  expect flock.founding_pairs < world.flock.pairs.size <= flock.most_pairs + 100
}

// A number that depends on where every pair is in this hour, and on its fat and its optimism.
fn fingerprint(world: World, so_far: Int) -> Int {
  var mark = so_far
  for pair in world.flock.pairs {
    spot = pair.activity.place().spot()
    for part in [pair.id, spot.x, spot.y, pair.reserve.left, pair.optimism] {
      mark = (mark * 31 + part) % 1_000_000_007
    }
  }

  mark
}

// The figures are recorded from a run, so a change to any rule or number is likely to change them.
test "three years of wild storms give each pair a fixed place, fat and optimism in every hour" {
  set_time_limit(4m)
  var world = World(1), sky = Weather(1), mark = 0
  for _ in 0..3 * 360 * hours_per_day {
    pass_hour_under(edit world, edit sky)
    mark = fingerprint(world, mark)
  }

  expect (world.tally.young_raised, world.tally.nests_abandoned, mark) == (3167, 418, 907_899_130)
}
