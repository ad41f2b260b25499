import ./calendar { hours_per_day }

// Amadeus, after two days under a storm.
fn flooded() -> Wetland {
  var wetland = Wetland(:amadeus)
  storm = Storm { id: 0, at: Lake.amadeus.spot(), strength: 100 }
  for hour in 0..48 { wetland.pass_hour(hour, [storm]) }
  wetland
}

fn pass_days(edit wetland: Wetland, first_day: Int, last_day: Int) {
  for hour in first_day * hours_per_day..last_day * hours_per_day { wetland.pass_hour(hour, []) }
}

test "a dry lake has no shrimp and makes no news" {
  var wetland = Wetland(:amadeus)
  pass_days(edit wetland, 0, 30)
  expect wetland.shrimp == 0 and wetland.news.is_empty() and wetland.feed(2) == 0
}

test "shrimp take a fortnight or so to fill a flood, and die when it dries" {
  var wetland = flooded()
  expect wetland.shrimp < wetland.shrimp_capacity() / 20
  pass_days(edit wetland, 2, 18)
  expect wetland.shrimp > wetland.shrimp_capacity() * 3 / 4
  pass_days(edit wetland, 18, 140)
  expect wetland.shrimp == 0
}

test "a rising lake sends news, and a falling one lets it go stale" {
  var wetland = flooded()

  // The lake and its nearest reaches have caught enough for three rises of 160 mm.
  expect wetland.basin.depth / 160_000 == 3 and wetland.news.size == 3
  expect wetland.news.all(item => item.lake == :amadeus and item.depth <= wetland.basin.depth)
  pass_days(edit wetland, 2, 40)
  expect wetland.news.is_empty()
}

test "news bears the hour in which the lake rose by 16 cm, and is dropped 24 days later" {
  var wetland = Wetland(:amadeus)
  wetland.basin.rain_on_lake(159_000)
  wetland.pass_hour(100, [])
  expect wetland.news.is_empty()

  // The storm adds 8 mm, and the hour's evaporation takes a little back.
  wetland.pass_hour(101, [Storm { id: 0, at: Lake.amadeus.spot(), strength: 100 }])
  sent = [News { lake: :amadeus, sent: 101, depth: wetland.basin.depth }]
  expect wetland.news == sent
  wetland.pass_hour(101 + 24 * 24 - 1, [])
  expect wetland.news == sent
  wetland.pass_hour(101 + 24 * 24, [])
  expect wetland.news.is_empty()
}

// Amadeus, in an hour in which it falls to this depth.
fn fallen_to(depth: Size, hours_since_news: Hour) -> Wetland {
  // It's March, when deep water falls by 480 microns in an hour.
  var wetland = Wetland(:amadeus)
  wetland.basin.rain_on_lake(depth + 2 * 480)
  wetland.pass_hour(0, [])
  wetland.pass_hour(hours_since_news, [])
  wetland
}

test "a falling lake that has been silent for 24 days sends news at 80 cm, and none at 79.9" {
  expect fallen_to(800_000, 24 * 24).news == [News { lake: :amadeus, sent: 576, depth: 800_000 }]
  depth = each(799_000, 799_999)
  shallower = fallen_to(depth, 24 * 24)
  expect shallower.basin.depth == depth and shallower.news.is_empty()
}

test "a deep lake sends nothing while its last news is under 24 days old" {
  expect fallen_to(1_000_000, each(23 * 24, 24 * 24 - 1)).news.map(item => item.sent) == [0]
}

test "a deep lake that rises just as its news goes stale sends one item" {
  var wetland = fallen_to(900_000, 1)
  wetland.basin.rain_on_lake(200_000)
  wetland.pass_hour(576, [])
  expect wetland.news == [News { lake: :amadeus, sent: 576, depth: 1_099_520 }]
}

test "a rise of 16 cm sends news, even if the lake's depth sent some partway up" {
  var wetland = fallen_to(900_000, 1)
  for hour in [576, 577] {
    wetland.basin.rain_on_lake(90_000)
    wetland.pass_hour(hour, [])
  }

  expect wetland.news.map(item => item.sent) == [576, 577]
}

test "a crowd has to share the catch" {
  var wetland = flooded()
  wetland.shrimp = 1_500_000
  expect wetland.feed(0) == appetite
  expect wetland.feed(200) == 100
  expect wetland.shrimp == 1_490_000
}

test "a pan that has just dried isn't called full of shrimp" {
  var wetland = Wetland(:amadeus)
  wetland.shrimp = 500
  expect wetland.shrimp_percent() == 0
}

// Brings the lake to this depth at once, so that its news sets out in the next hour.
pub fn raise_to(edit wetland: Wetland, cm: Size) {
  wetland.basin.rain_on_lake(cm * 10_000 - wetland.basin.depth)
}
