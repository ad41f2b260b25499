const here = Spot { x: 100, y: 200 }

fn pass_hours(edit weather: Weather, hours: Int) {
  for _ in 0..hours { weather.pass_hour() }
}

// The number of hours in the next year that have a storm.
fn stormy_hours(edit weather: Weather) -> Int {
  var count = 0
  for _ in 0..calendar.hours_per_year {
    weather.pass_hour()
    if not weather.storms().is_empty() { count += 1 }
  }

  count
}

test "a held storm builds, follows the hand, and fades once it's let go" {
  var weather = Weather(1)
  weather.hold(Spot { x: 0, y: 0 })
  pass_hours(edit weather, 100)
  weather.hold(here)
  expect weather.storms() == [Storm { id: 1, at: here, strength: 100 }]

  weather.let_go()
  pass_hours(edit weather, 25)
  expect weather.storms().map(storm => storm.strength) == [50]
  pass_hours(edit weather, 25)
  expect weather.storms().is_empty()
}

test "a downpour stays for its hours, and then drifts off" {
  var weather = Weather(1)
  weather.pour(here, 30)
  pass_hours(edit weather, 30)
  expect weather.storms() == [Storm { id: 1, at: here, strength: 100, is_held: false }]
}

test "wild storms come only until the viewer makes rain" {
  var weather = Weather(1)
  expect stormy_hours(edit weather) > 500
  weather.hold(here)
  weather.let_go()
  pass_hours(edit weather, 130)
  expect stormy_hours(edit weather) == 0
}

test "no wild storm blows in while the viewer is holding their first" {
  var weather = Weather(1)
  pass_hours(edit weather, 33 * hours_per_day)
  weather.hold(here)
  pass_hours(edit weather, 2 * hours_per_day)
  expect weather.storms().map(storm => storm.at) == [here]
}
