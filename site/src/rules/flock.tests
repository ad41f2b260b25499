import ./activity { Errand, Flight }
import ./calendar { hours_per_day }
import ./fat { most_fat }
import ./fixtures { a_flock, a_pair }

// This is for fixtures.tests, which can't set a flock's fields.
pub fn flock_of(take pairs: List<Pair>, seed: Int) -> Flock {
  Flock { next_id: pairs.size, pairs, rng: random.new(seed) }
}

// The flock beside two lakes that fall 10 mm a day. Only Frome has the water for chicks.
data Season { flock: Flock, shores: List<Shore>, now: Hour = 0 }

const floods: List<News> = [
  News { lake: :frome, sent: 0, depth: 900_000 },
  News { lake: :ballard, sent: 0, depth: 900_000 },
]

fn Season.new() -> Season {
  Season { flock: Flock(1), shores: Lake.all.map(lake => Shore(lake)) }
}

fn depth_of(lake: Lake, now: Hour) -> Size {
  max((if lake == :frome { 1_000_000 } else { 300_000 }) - now * 10_000 / hours_per_day, 0)
}

fn Season.pass_hour(edit self, is_dry: Bool = false) {
  @now += 1
  waters = Lake.all.map(lake => Water {
    depth: if is_dry { 0 } else { depth_of(lake, @now) },
    ration: 300,
  })

  _ = @flock.pass_hour(@now, waters, floods, edit @shores)
}

test "each pair remembers the waterline of the lake that it's at" {
  var season = Season(), lakes_seen = Set<Lake>()
  for _ in 0..12 * hours_per_day {
    season.pass_hour()
    for pair in season.flock.pairs {
      :judging(visit) = pair.activity else continue
      expect visit.depth_seen == depth_of(visit.lake, visit.looked)
      _ = lakes_seen.add(visit.lake)
    }
  }

  expect lakes_seen.size == 2
}

test "when a lake dries, each pair on a nest flies off on its own fat, and leaves it black" {
  var season = Season()
  for _ in 0..15 * hours_per_day { season.pass_hour() }
  nesting = season.flock.pairs.filter(pair => pair.activity is :nesting(_))
  expect nesting.size == 60

  season.pass_hour(is_dry: true)
  for was in nesting {
    pair = season.flock.pairs.first_where(other => other.id == was.id) else panic("it's gone")
    flight = pair.activity.flight() else panic("it should be in the air")
    expect flight.from == :lake(:frome) and flight.errand == Errand.walked_away
    expect pair.reserve.left == was.reserve.left - 25 * atlas.km_between(flight.from, flight.to)
  }

  [colony] = season.shores[Int(Lake.frome)].colonies else panic("there should be one colony")
  expect colony.scrapes.map(scrape => scrape.fate)
    == List.filled(60, :abandoned(season.now, :lake_dried))
}

test "the young of pairs that have just gone from 110% to 113% have from 103% to 123%" {
  var optimisms = Set<Int>()
  for seed in 0..12 {
    var season = Season { ..Season(), flock: Flock(seed) }
    season.flock.pairs =
      season.flock.pairs.map(pair => Pair.on_coast(pair.id, :coorong, 110, pair.fledged))
    for _ in 0..70 * hours_per_day { season.pass_hour() }
    expect season.flock.pairs[..founding_pairs].count(pair => pair.optimism == 113) == 60
    for young in season.flock.pairs[founding_pairs..] { _ = optimisms.add(young.optimism) }
  }

  expect (optimisms.size, optimisms.count(optimism => 103 <= optimism <= 123)) == (21, 21)
}

test "a flock of over 540 pairs loses its oldest, one an hour" {
  var season = Season()
  for id in founding_pairs..543 { season.flock.pairs.push(Pair.on_coast(id, :coorong, 100, 0)) }
  season.flock.next_id = 543
  for _ in 0..5 { season.pass_hour() }
  expect season.flock.pairs.size == 540 and season.flock.pairs[0].id == 3
}

// 541 pairs. All but the leaders are on the coast, and fledged in this hour.
fn one_too_many(leaders: [Pair], fledged: Hour) -> Season {
  var season = Season { ..Season(), flock: a_flock(leaders, fledged) }
  for id in founding_pairs..541 {
    season.flock.pairs.push(Pair.on_coast(id, :coorong, 100, fledged))
  }

  season.flock.next_id = 541
  season
}

test "of 541 pairs, none of the young on the coast dies, and an older one does as it lands" {
  flight = Flight { from: :lake(:frome), to: :coast(:coorong), left: 0, errand: :moving_on }
  var season = one_too_many([a_pair(activity: :flying(flight), mg: most_fat)], 0)
  while season.now < flight.lands() {
    expect season.flock.pairs.size == 541
    season.pass_hour()
  }

  expect season.flock.pairs.map(pair => Int(pair.id)) == List.filled_by(540, at => at + 1)
}

test "a young pair is spared until the hour that it's 180 days old" {
  var season = one_too_many([], 2 - 180 * hours_per_day)
  season.pass_hour()
  expect season.flock.pairs.size == 541
  season.pass_hour()
  expect season.flock.pairs.size == 540
}
