// The laws that every hour of a pair's life obeys. Each compares the pair before that hour with the
// pair after it, and `Pair.pass_hour` is proved to keep them all. None of this code ever runs.
import ./activity { Flight, Nest }
import ./atlas
import ./calendar { Hour }
import ./judgment
import ./news { News }
import ./pair { Event, Pair, Sight }

spec fn new_flight(before: Pair, after: Pair) -> Flight? {
  if before.activity is :flying(_) { none } else { after.activity.flight() }
}

spec fn new_nest(before: Pair, after: Pair) -> Nest? {
  if before.activity is :nesting(_) { none } else { after.activity.nest() }
}

// A pair nests only if its own estimate, from the waterline now and the one that it saw three days
// ago, covers the fifty days that chicks need.
pub spec fn nests_on_its_own_estimate(before: Pair, after: Pair, now: Hour, sight: Sight) -> Bool {
  if new_nest(before, after) is some(nest) {
    before.activity is :judging(visit)
      and visit.lake == nest.lake
      and visit.looked == now - 3 * 24
      and judgment.estimate_life(visit.depth_seen, sight.depth, before.optimism) == nest.estimate
      and nest.estimate >= 50 * 24
      and nest.laid == now
  } else {
    true
  }
}

// What a pair remembers of a waterline is what was really there when it looked.
pub spec fn remembers_truly(before: Pair, after: Pair, now: Hour, sight: Sight) -> Bool {
  if after.activity is :judging(visit) {
    before.activity == after.activity or (visit.looked == now and visit.depth_seen == sight.depth)
  } else {
    true
  }
}

// However bold a pair is, it never wastes eggs on less than 30 cm of water, or on a full shore.
pub spec fn never_nests_hopelessly(before: Pair, after: Pair, sight: Sight) -> Bool {
  new_nest(before, after) is none or (sight.depth >= 300_000 and sight.free_site is not none)
}

// Each kilometer costs 25 mg of fat and each egg 12 g, and both are paid for at the start.
pub spec fn pays_its_way(before: Pair, after: Pair) -> Bool {
  km = if new_flight(before, after) is some(flight) {
    atlas.km_between(flight.from, flight.to)
  } else {
    0
  }

  eggs = if new_nest(before, after) is some(nest) { nest.eggs } else { 0 }
  after.reserve.on_flights == before.reserve.on_flights + km * 25
    and after.reserve.on_eggs == before.reserve.on_eggs + eggs * 12_000
}

// A pair gets somewhere new only by a flight from where it was, so no journey is free.
pub spec fn moves_only_by_flying(before: Pair, after: Pair, now: Hour) -> Bool {
  match new_flight(before, after) {
    some(flight) => flight.from == before.activity.place() and flight.left == now
    none => after.activity.place() == before.activity.place()
  }
}

// A pair covers 11 km in an hour. It stays on its flight until it has covered them all, and then it
// lands.
pub spec fn flies_the_whole_way(before: Pair, after: Pair, now: Hour) -> Bool {
  :flying(flight) = before.activity else return true
  if (now - flight.left) * 11 <= atlas.km_between(flight.from, flight.to) {
    after.activity == before.activity
  } else {
    after.activity is :resting(_) | :judging(_)
  }
}

// A pair can't become another, or grow bolder to suit a lake.
pub spec fn stays_itself(before: Pair, after: Pair) -> Bool {
  (after.id, after.home, after.optimism, after.fledged)
    == (before.id, before.home, before.optimism, before.fledged)
}

// An hour on the ground costs 50 mg, which only a pair that's leaving may be spared. Fat that has
// gone on living never comes back.
pub spec fn pays_for_living(before: Pair, after: Pair) -> Bool {
  cost = after.reserve.on_living - before.reserve.on_living
  if before.activity is :flying(_) {
    cost == 0
  } else {
    cost == 50 or (cost == 0 and after.activity is :flying(_))
  }
}

// A pair eats nothing in the air, and no more than its ration at a lake.
pub spec fn eats_only_its_share(before: Pair, after: Pair, sight: Sight) -> Bool {
  meal = after.reserve.eaten - before.reserve.eaten
  match before.activity {
    :resting(_) => 0 <= meal <= 140
    :flying(_) => meal == 0
    :judging(_) | :nesting(_) => 0 <= meal <= sight.ration
  }
}

// A pair sets out for a lake only after news of a flood there has had time to reach it.
pub spec fn follows_only_past_rain(before: Pair, after: Pair, now: Hour, news: [News]) -> Bool {
  if new_flight(before, after) is some(flight) and flight.to is :lake(lake) {
    any item in news {
      item.lake == lake and item.sent < now and item.has_reached(flight.from, now)
    }
  } else {
    true
  }
}

// A nest keeps the laying date, the eggs and the estimate that it began with.
pub spec fn keeps_its_bet(before: Pair, after: Pair) -> Bool {
  if before.activity is :nesting(was) and after.activity is :nesting(nest) {
    (nest.laid, nest.eggs, nest.estimate) == (was.laid, was.eggs, was.estimate)
  } else {
    true
  }
}

// Chicks are never raised in under fifty days, or on a lake that has dried.
pub spec fn raises_young_honestly(before: Pair, event: Event?, now: Hour, sight: Sight) -> Bool {
  event is not some(:raised(_))
    or (before.activity is :nesting(nest) and now - nest.laid >= 50 * 24 and sight.depth >= 40_000)
}
