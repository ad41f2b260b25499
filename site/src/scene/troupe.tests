import ../game { Pace }
import ../rules/activity { Errand, Flight }
import ../rules/atlas { Coast, Lake, Place }
import ../rules/fixtures { two_days_after_two_floods, woods_with_three_nests }
import ../rules/storm { Storm }

// Floods Kati Thanda, and calls `check` with the troupe before and after each hour.
fn watch(days: Int, check: fn(World, Troupe, Troupe)) {
  var world = World(1), troupe = Troupe()
  for hour in 0..days * 24 {
    storm = Storm { id: 0, at: Lake.kati_thanda.spot(), strength: if hour < 100 { 100 } else { 0 } }
    world.pass_hour([storm])
    before = copy troupe
    troupe.follow(world, Instant { hour: world.now }, 1)
    check(world, before, troupe)
  }
}

test "every pair is on the map, and no bird ever jumps" {
  set_time_limit(2m)
  watch(75, (world, before, after) => {
    expect after.couples.size == world.flock.pairs.size
    for id, couple in before.couples {
      moved = after.couples.get(id) else continue
      expect every mate in 0..2 { (moved.birds[mate].at - couple.birds[mate].at).length() < 40 }
    }
  })
}

test "a bird sits on its own nest, and its mate is in the water" {
  watch(25, (world, _, troupe) => {
    if world.now != 25 * 24 { return }
    pan = pan.pans_of(world)[0]
    nesting =
      world.flock.pairs.filter(pair => pair.activity.nest() is some(nest) and nest.laid < 20 * 24)
    expect nesting.size > 50
    for pair in nesting {
      nest = pair.activity.nest() else continue
      [sitter, mate] = troupe.couples[pair.id].birds
      expect (sitter.at - haunts.nest_site(:kati_thanda, nest.site)).length() < 1
      expect pan.level_of(mate.at) < pan.waterline
    }
  })
}

test "where two colonies are going, each bird sits in its own ring" {
  var world = woods_with_three_nests(15, 3), troupe = Troupe()
  world.pass_hour([])
  troupe.follow(world, Instant { hour: world.now }, 200)
  for id in 0..6 {
    (ring, place) = (id / 3, id % 3)
    nest = Pan.dry(:woods).on_ridge(haunts.nest_angle(:woods, place), ring)
    expect (troupe.couples[id].birds[0].at - nest).length() < 4
  }
}

// frames.stet counts no frame as longer than a quarter of a second.
fn hours_in_longest_frame() -> Int { (Pace.fast.hours_per_second / 4).to_int_clamped() + 1 }

test "no flight is short enough to fall between two frames" (lake: Lake, to: Place) {
  if to == :lake(lake) { return }
  flight = Flight { from: :lake(lake), to, left: 0, errand: :moving_on }
  expect flight.lands() > hours_in_longest_frame()
}

test "at the fastest pace on a slow screen, each flight leaves one thread with its own errand" {
  set_time_limit(2m)
  var world = World(1), troupe = Troupe()
  var flown = List<(Int, Int, Errand)>(), errands = Set<Errand>()
  for hour in 0..80 * 24 {
    // Kati Thanda is filled, and Ballard is left too low for chicks.
    var storms = List<Storm>()
    if hour < 70 {
      storms.push(Storm { id: 0, at: Lake.kati_thanda.spot(), strength: 100 })
    }

    if hour < 45 {
      storms.push(Storm { id: 1, at: Lake.ballard.spot(), strength: 100 })
    }

    world.pass_hour(storms)
    for flight in world.flock.pairs.filter_map(pair => pair.activity.flight()) {
      if flight.left == world.now { flown.push((flight.left, flight.lands(), flight.errand)) }
    }

    frame = hours_in_longest_frame()
    if world.now % frame != 0 { continue }
    troupe.follow(world, Instant { hour: world.now }, F32(frame))
    drawn = troupe.journeys
      .filter(journey => journey.left > world.now - frame)
      .map(journey => (journey.left, journey.lands, journey.errand))
    expect drawn.size == flown.size
    expect flown.all(
      one => drawn.count(other => other == one) == flown.count(other => other == one)
    )
    for (_, _, errand) in flown { _ = errands.add(errand) }
    flown.clear()
  }

  expect errands.size == Errand.all.size
  expect troupe.journeys.count(journey => journey.errand is :walked_away)
    == world.tally.nests_abandoned
}

test "a pair that's sent to a lake leaves the usual thread there" {
  var world = two_days_after_two_floods(), troupe = Troupe()
  world.send_pair(0, :kati_thanda)
  for _ in 0..100 {
    troupe.follow(world, Instant { hour: world.now }, 1)
    world.pass_hour([])
  }

  [journey] = troupe.journeys else panic("there should be one thread")
  expect (journey.errand, journey.left, journey.lands) == (:chasing_rain, 58, 58 + 99)
  expect pan.pans_of(world)[Int(Lake.kati_thanda)].level_of(journey.path.point(1)) < 1
}
