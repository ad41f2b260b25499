// What ties the birds to the real lakes. The steps that prove it are in world_proofs.stet. None of
// this code ever runs.
import ./atlas { Lake }
import ./calendar { Hour }
import ./departures { Departure }
import ./flock { Water }
import ./flock_laws
import ./laws
import ./news { News }
import ./pair { Pair }
import ./shore_laws
import ./wetland { Wetland }
import ./world { World }

// ---- The promises, which `World.pass_hour` claims ----

// The flock keeps its laws by the lakes' real water, and by just the news that the lakes have sent.
pub spec fn birds_see_the_real_lakes(before: World, after: World) -> Bool {
  (was, pairs, now) = (before.flock.pairs, after.flock.pairs, after.now)
  any waters: List<Water> {
    any news: List<News> {
      are_real_waters(waters, after.wetlands, was, now)
        and is_real_news(news, after.wetlands)
        and is_all_the_news(news, after.wetlands)
        and flock_laws.accounts_for_every_pair(was, pairs, now, waters, news)
        and flock_laws.loses_no_pair_inland(was, pairs, now, waters, news)
        and flock_laws.grows_only_by_its_nests(was, pairs, now, waters)
        and keeps_a_true_record(before, after, waters)
    }
  }
}

// Each pair that moves on is counted once, at its lake and for its own reason, until that's 30 days
// ago. Nothing else is counted.
pub spec fn counts_every_departure(before: World, after: World) -> Bool {
  every departure: Departure {
    after.departures.times(departure)
      == if departure.hour == after.now {
        flock_laws.pairs_moving_on(after.flock.pairs, after.now, departure.lake, departure.reason)
      } else if after.now - departure.hour < 30 * 24 {
        before.departures.times(departure)
      } else {
        0
      }
  }
}

// Whatever the pairs are told, none leaves for a lake except on a flood that was already known
// there before this hour, and whose news has had time to come at 24 km an hour. Nor is it news
// that the pair is ignoring.
pub spec fn no_pair_knows_too_soon(before: World, after: World) -> Bool {
  every pair in after.flock.pairs {
    if pair.activity is :flying(flight) and flight.to is :lake(lake) and flight.left == after.now {
      any item in before.wetlands[Int(lake)].news {
        atlas.km_between(:lake(lake), flight.from) < (after.now - item.sent) * 24
          and after.now - item.sent < 24 * 24
          and not laws.is_ignoring(pair, item, after.now)
      }
    }
  }
}

// The viewer never finds a pair at or bound for a new lake other than the one chosen for it, and
// never finds that it has forgotten the choice without setting out. Only the young have no past.
pub spec fn no_pair_strays(before: World, after: World) -> Bool {
  every pair in after.flock.pairs {
    (pair.fledged == after.now and pair.sent_to is none)
      or any was in before.flock.pairs { stays_on_course(was, pair) }
  }
}

// No pair nests at a lake in an hour that it spills, so none does at one that has spilled in every
// hour since its last look.
pub spec fn no_pair_nests_at_a_spilling_lake(before: World, after: World) -> Bool {
  every pair in after.flock.pairs {
    if pair.activity is :nesting(nest) and nest.laid == after.now {
      after.wetlands[Int(nest.lake)].basin.spilled == before.wetlands[Int(nest.lake)].basin.spilled
    }
  }
}

// ---- The terms that they use ----

// The rings and the totals take in every nest that ends, as it really ended.
spec fn keeps_a_true_record(before: World, after: World, waters: [Water]) -> Bool {
  (pairs, now) = (before.flock.pairs, after.now)
  after.tally.young_raised
      == before.tally.young_raised + pairs.sum(pair => flock_laws.young_raised(pair, now, waters))
    and after.tally.nests_abandoned
      == before.tally.nests_abandoned
        + pairs.count(pair => flock_laws.walks_away(pair, now, waters))
    and shore_laws.keep_their_rings(before.shores, after.shores)
    and every pair in pairs { shore_laws.marks_its_fate(pair, after.shores, now, waters) }
}

pub spec fn are_real_waters(
  waters: [Water],
  wetlands: [Wetland],
  pairs: [Pair],
  now: Hour,
) -> Bool {
  waters.size == wetlands.size and every index, wetland in wetlands {
    is_real_water(waters[index], wetland, birds_feeding(pairs, wetland.basin.lake, now))
  }
}

// A ration is for two birds, and a crowd's rations come to no more than one shrimp for each 149
// that are left.
pub spec fn is_real_water(water: Water, wetland: Wetland, birds: Int) -> Bool {
  water.depth == wetland.basin.depth
    and water.ration <= 330
    and water.ration * max(birds, 2) * 149 <= 2 * wetland.shrimp
}

// Every pair on the ground at this lake, and every chick that has hatched there.
pub spec fn birds_feeding(pairs: [Pair], lake: Lake, now: Hour) -> Int {
  pairs.sum(pair => match pair.activity {
    :judging(visit) if visit.lake == lake => 2
    :nesting(nest) if nest.lake == lake => if now - nest.laid < 20 * 24 { 2 } else { 2 + nest.eggs }
    else => 0
  })
}

pub spec fn is_real_news(news: [News], wetlands: [Wetland]) -> Bool {
  every item in news {
    any wetland in wetlands { wetland.news.has(item) }
  }
}

pub spec fn is_all_the_news(news: [News], wetlands: [Wetland]) -> Bool {
  every wetland in wetlands {
    every item in wetland.news { news.has(item) }
  }
}

pub spec fn stays_on_course(was: Pair, pair: Pair) -> Bool {
  place = pair.activity.place()
  pair.id == was.id and match was.sent_to {
    some(lake) if pair.sent_to == lake => place is :coast(_) or place == was.activity.place()
    some(lake) => pair.sent_to is none and place == :lake(lake)
    none => pair.sent_to is none
  }
}
