import ./creeks
import ./storm { Storm }

// A storm over Woods or far up one of its creeks, and the dry days after it.
data Shower {
  is_up_a_creek: Bool,
  hours: Int where 0 <= it <= 80,
  dry_days: Int where 0 <= it <= 40,
}

test "a forecast that follows the world is as good as a new one" (showers: [Shower; 3]) {
  set_time_limit(4m)
  var world = World(1), forecast = Forecast.of(world)
  for shower in showers {
    at = if shower.is_up_a_creek { creeks.spot_of(:woods, 11) } else { Lake.woods.spot() }
    for hour in 0..shower.hours + shower.dry_days * hours_per_day {
      world.pass_hour([Storm { id: 0, at, strength: if hour < shower.hours { 100 } else { 0 } }])
      forecast.follow(world)
      if world.now % 5 != 0 { continue }
      fresh = Outlook.of(world, :woods)
      expect forecast.dries(:woods) == fresh.dries

      // What the pairs that are judging have eaten may take a day to show.
      is_any_pair_judging = world.flock.pairs.any(pair => pair.activity is :judging(_))
      for nest in world.flock.pairs.filter_map(pair => pair.activity.nest()) {
        ending = forecast.ending_of(nest)
        if not is_any_pair_judging { expect ending == fresh.endings[nest.site] }
      }
    }
  }
}

test "a lake that dries and is refilled by its creek between two frames gets a new outlook" {
  var world = World(1)
  for _ in 0..5 {
    world.pass_hour([Storm { id: 0, at: Lake.woods.spot(), strength: 100 }])
  }

  while world.wetland(:woods).basin.depth > 60_000 or world.now < 48 { world.pass_hour([]) }
  world.pass_hour(List.filled(200, Storm { id: 0, at: creeks.spot_of(:woods, 11), strength: 100 }))
  var forecast = Forecast.of(world)
  while world.now < forecast.dries(:woods) or world.wetland(:woods).basin.depth < 40_000 {
    world.pass_hour([])
  }

  expect forecast.dries(:woods) < world.now
  forecast.follow(world)
  expect forecast.dries(:woods) > world.now + 10 * hours_per_day
}

test "at a lake that's kept full, the forecast has every nest, however many hours a frame takes" {
  set_time_limit(2m)
  frame = each(1, 7, 25)
  var world = World(1), forecast = Forecast.of(world), most_going = 0
  for hour in 0..250 * hours_per_day {
    is_raining = hour < 56 or hour % (15 * hours_per_day) < 30
    world.pass_hour(
      if is_raining { [Storm { id: 0, at: Lake.woods.spot(), strength: 100 }] } else { [] }
    )
    if hour % frame != 0 { continue }
    forecast.follow(world)
    for nest in world.flock.pairs.filter_map(pair => pair.activity.nest()) {
      expect forecast.ending_of(nest).hour > world.now
    }

    most_going =
      max(most_going, world.shore(:woods).colonies.count(colony => colony.nests_in_use() > 0))
  }

  expect most_going > 1
}
