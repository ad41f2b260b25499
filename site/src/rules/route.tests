const from_coorong = Traveler { place: :coast(:coorong), fat: 110_000, whim: 0 }

fn flood(lake: Lake, mm: Size) -> News { News { lake, sent: 0, depth: mm * microns_per_mm } }

test "a pair waits for the news to reach it" {
  expect choose_lake(from_coorong, [], 500) is none
  expect choose_lake(from_coorong, [flood(:frome, 900)], 25) is none
  expect choose_lake(from_coorong, [flood(:frome, 900)], 26) == Lake.frome
}

test "a near lake beats a far one, unless the far one is much deeper" {
  expect choose_lake(from_coorong, [flood(:amadeus, 600), flood(:frome, 500)], 200) == Lake.frome
  expect choose_lake(from_coorong, [flood(:amadeus, 900), flood(:frome, 200)], 200) == Lake.amadeus
}

test "a thin pair stays, since it couldn't get back" {
  // Frome takes 15.25 g each way, and the provisions are 12 g.
  expect choose_lake(Traveler { ..from_coorong, fat: 42_499 }, [flood(:frome, 900)], 200) is none
  expect choose_lake(Traveler { ..from_coorong, fat: 42_500 }, [flood(:frome, 900)], 200)
    is not none
}

test "a pair that can't afford its own coast makes for the nearest" {
  expect choose_coast(:frome, :shark_bay, 100_000) == :shark_bay
  expect choose_coast(:frome, :shark_bay, 20_000) == :coorong
}

data Flood { lake: Lake, mm: u8, hours_ago: Int where 0 <= it <= 100 }

test "news that has yet to reach a pair has no say in where it goes" (
  floods: List<Flood>,
  whim: u16,
) {
  traveler = Traveler { ..from_coorong, whim }
  news = floods.map(flood => News {
    lake: flood.lake,
    sent: 100 - flood.hours_ago,
    depth: Int(flood.mm) * 5 * microns_per_mm,
  })

  heard =
    news.filter(item => (100 - item.sent) * 24 > atlas.km_between(:lake(item.lake), traveler.place))
  expect choose_lake(traveler, news, 100) == choose_lake(traveler, heard, 100)
}
