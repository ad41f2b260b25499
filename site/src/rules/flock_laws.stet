// The laws that every hour of the whole flock obeys, so that nothing can go around a pair's laws.
// `waters` has what each lake offers in that hour. None of this code ever runs.
import ./atlas { Lake }
import ./calendar { Hour }
import ./fat
import ./flock { Water }
import ./judgment { Reason }
import ./laws
import ./news { News }
import ./pair { Event, Pair, Sight }

// The water that's really in front of a pair.
pub spec fn true_sight(pair: Pair, waters: [Water]) -> Sight {
  if pair.activity.place() is :lake(lake) and waters.get(Int(lake)) is some(water) {
    Sight { depth: water.depth, ration: water.ration }
  } else {
    Sight {}
  }
}

// Each pair is one from the hour before that has kept all of its laws, going by the real water, or
// else it has just flown from such a pair's nest.
pub spec fn accounts_for_every_pair(
  before: [Pair],
  after: [Pair],
  now: Hour,
  waters: [Water],
  news: [News],
) -> Bool {
  every pair in after {
    any was in before { accounts_for(was, pair, now, waters, news) }
  }
}

pub spec fn accounts_for(was: Pair, pair: Pair, now: Hour, waters: [Water], news: [News]) -> Bool {
  laws.all_hold(was, pair, now, true_sight(was, waters), news)
    or is_young_of(was, pair, now, waters)
}

// The young set out from their own lake, and pay for that flight with the fat that they caught.
// They take after their parents' new optimism, give or take 10, and inherit no memories
// and no choice of lake.
pub spec fn is_young_of(parents: Pair, young: Pair, now: Hour, waters: [Water]) -> Bool {
  opaque

  sight = true_sight(parents, waters)
  laws.nest_ending(parents, now, sight) == some(:raised_young)
    and parents.activity is :nesting(nest)
    and young.activity is :flying(flight)
    and (flight.from, flight.left, flight.errand) == (:lake(nest.lake), now, :first_flight)
    and flight.to is :coast(_)
    and young.reserve.left + fat.fare(flight.from, flight.to)
      == laws.fat_of_chicks(nest, now, sight)
    and -10 <= young.optimism - laws.optimism_learned(parents, now, sight) <= 10
    and young.fledged == now
    and young.letdown is none
    and young.past_visits.is_empty()
    and young.sent_to is none
}

// The viewer's choice is for the pair with this id, and every other is left just as it was.
pub spec fn sends_just_one(before: [Pair], after: [Pair], id: Int, choice: Lake?) -> Bool {
  after.size == before.size and every at, was in before {
    identical(after[at], if was.id == id { was.once_sent_to(choice) } else { was })
  }
}

// No pair vanishes from a lake or from the air. It can only die once it's back by the sea, and
// at least 180 days old.
pub spec fn loses_no_pair_inland(
  before: [Pair],
  after: [Pair],
  now: Hour,
  waters: [Water],
  news: [News],
) -> Bool {
  every was in before {
    (is_by_the_sea(was, now) and now - was.fledged >= 180 * 24)
      or any pair in after { laws.all_hold(was, pair, now, true_sight(was, waters), news) }
  }
}

pub spec fn may_die(pair: Pair, now: Hour) -> Bool {
  pair.activity is :resting(_) and now - pair.fledged >= 180 * 24
}

pub spec fn is_by_the_sea(pair: Pair, now: Hour) -> Bool {
  pair.activity.place() is :coast(_)
    and (pair.activity is not :flying(flight) or laws.has_arrived(flight, now))
}

// There are no more new pairs than there are nests that fledged.
pub spec fn grows_only_by_its_nests(
  before: [Pair],
  after: [Pair],
  now: Hour,
  waters: [Water],
) -> Bool {
  after.size <= before.size + before.count(pair => raises_young(pair, now, waters))
}

pub spec fn raises_young(pair: Pair, now: Hour, waters: [Water]) -> Bool {
  laws.nest_ending(pair, now, true_sight(pair, waters)) == some(:raised_young)
}

pub spec fn walks_away(pair: Pair, now: Hour, waters: [Water]) -> Bool {
  laws.nest_ending(pair, now, true_sight(pair, waters)) == some(:walked_away)
}

pub spec fn young_raised(pair: Pair, now: Hour, waters: [Water]) -> Int {
  if raises_young(pair, now, waters) and pair.activity is :nesting(nest) { nest.eggs } else { 0 }
}

// The events tell of every chick that these pairs raise and every nest that they give up, once.
pub spec fn are_reported(pairs: [Pair], events: [Event], now: Hour, waters: [Water]) -> Bool {
  events.sum(young_in) == pairs.sum(pair => young_raised(pair, now, waters))
    and events.count(event => event is :walked_away(_, _))
      == pairs.count(pair => walks_away(pair, now, waters))
}

pub spec fn young_in(event: Event) -> Int {
  if event is :raised(nest) { nest.eggs } else { 0 }
}

// The events tell of every pair that has moved on in this hour, once, and for the pair's own
// reason.
pub spec fn departures_are_reported(pairs: [Pair], events: [Event], now: Hour) -> Bool {
  every lake: Lake {
    every reason: Reason {
      times_reported(events, lake, reason) == pairs_moving_on(pairs, now, lake, reason)
    }
  }
}

pub spec fn times_reported(events: [Event], lake: Lake, reason: Reason) -> Int {
  events.count(event => event == :passed_over(lake, reason))
}

pub spec fn pairs_moving_on(pairs: [Pair], now: Hour, lake: Lake, reason: Reason) -> Int {
  pairs.count(pair => has_just_moved_on(pair, now, lake, reason))
}

pub spec fn has_just_moved_on(pair: Pair, now: Hour, lake: Lake, reason: Reason) -> Bool {
  opaque

  pair.activity is :flying(flight)
    and (flight.from, flight.left, flight.errand) == (:lake(lake), now, :moving_on)
    and pair.past_visits.first()?.outcome == some(:moved_on(reason))
}

pub spec fn took_off_before(pair: Pair, now: Hour) -> Bool {
  pair.activity is not :flying(flight) or flight.left < now
}
