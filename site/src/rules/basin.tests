import ./calendar { hours_per_day }

fn pass_days(edit basin: Basin, from: Hour, days: Int) {
  for hour in from..from + days * hours_per_day { basin.pass_hour(hour) }
}

fn filled(mm: Size) -> Basin {
  var basin = Basin(:kati_thanda)
  basin.rain_on_lake(mm * microns_per_mm)
  basin
}

test "a deep lake falls 7.2 mm a day in June, and twice as fast in January" {
  var winter = filled(1000), summer = filled(1000)
  pass_days(edit winter, 90 * hours_per_day, 1)
  pass_days(edit summer, 300 * hours_per_day, 1)
  expect (winter.depth, summer.depth) == (992_800, 985_120)
}

test "shallow water falls faster than deep water" {
  var deep = filled(1000), shallow = filled(200)
  deep.pass_hour(0)
  shallow.pass_hour(0)
  expect (deep.evaporated, shallow.evaporated) == (480, 600)
}

test "rain at a creek's source takes days to reach the lake, and all of it gets there" {
  var basin = Basin(:frome)
  basin.rain_on_creek(creeks.reaches_per_creek - 1, 500_000)
  pass_days(edit basin, 0, 1)
  expect basin.depth == 0
  pass_days(edit basin, hours_per_day, 14)
  expect basin.reaches.sum() == 0 and basin.depth > 300_000
}

test "when a creek is still topping up a full lake, the forecast counts on it" {
  var basin = filled(1500)
  basin.rain_on_creek(creeks.reaches_per_creek - 1, 300_000)
  forecast = basin.dries(0)
  for hour in 1..forecast { basin.pass_hour(hour) }
  expect basin.depth >= too_shallow
  basin.pass_hour(forecast)
  expect basin.depth < too_shallow
}

test "a flood that will come down the creek too late isn't counted in the forecast" {
  var basin = filled(50)
  basin.rain_on_creek(creeks.reaches_per_creek - 1, 500_000)
  expect 0 < basin.dries(0) <= hours_per_day
  pass_days(edit basin, 1, 1)
  expect basin.depth < too_shallow
}

data Soaking { reach: Reach, mm: u8 }

test "wherever the water is, the forecast names the hour that the lake next dries" (
  mm: u8,
  is_deep: Bool,
  soakings: [Soaking; 3],
  start: u16,
) {
  var basin = filled(Int(mm) * if is_deep { 6 } else { 1 })
  for soaking in soakings {
    basin.rain_on_creek(soaking.reach, Int(soaking.mm) * microns_per_mm)
  }

  forecast = basin.dries(start)

  // No lake outlasts 200 days.
  var is_wet: List<Bool> = [basin.depth >= 40_000]
  for hour in 1..200 * 24 {
    basin.pass_hour(start + hour)
    is_wet.push(basin.depth >= 40_000)
  }

  dries = List
      .filled_by(is_wet.size - 1, hour => hour + 1)
      .first_where(hour => is_wet[hour - 1] and not is_wet[hour])
    else 0
  expect forecast == start + dries
}
