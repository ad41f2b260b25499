// Steps in the proofs of world_laws.stet's promises. Nothing here is a promise itself, and none of
// this code ever runs.
import ./atlas { Lake }
import ./basin
import ./calendar { Hour }
import ./flock { Water }
import ./flock_laws
import ./laws
import ./news { News }
import ./pair { Pair }

// ---- Toward `no_pair_knows_too_soon` ----

// If the pair has just set out for a lake, it's on one of these items of news.
pub spec fn left_on_news(pair: Pair, now: Hour, news: [News]) -> Bool {
  if pair.activity is :flying(flight) and flight.to is :lake(lake) and flight.left == now {
    any item in news {
      item.lake == lake
        and atlas.km_between(:lake(lake), flight.from) < (now - item.sent) * 24
        and not laws.is_ignoring(pair, item, now)
    }
  } else {
    true
  }
}

pub proof fn lawful_flights_follow_news(
  before: [Pair],
  after: [Pair],
  now: Hour,
  waters: [Water],
  news: [News],
) {
  require every was in before { was.activity is not :flying(flight) or flight.left < now }
  require flock_laws.accounts_for_every_pair(before, after, now, waters, news)
  claim every pair in after { left_on_news(pair, now, news) }
}

// ---- Toward `no_pair_nests_at_a_spilling_lake` ----

// No pair remembers a waterline that's over its lake's brim, or has a nest that's dated ahead.
pub spec fn has_a_possible_past(pair: Pair, now: Hour) -> Bool {
  match pair.activity {
    :judging(visit) => visit.depth_seen <= basin.brim(visit.lake)
    :nesting(nest) => nest.laid <= now
    else => true
  }
}

// If the pair has just nested, its lake is at least a millimeter under the brim.
pub spec fn nested_below_the_brim(pair: Pair, now: Hour, waters: [Water]) -> Bool {
  if pair.activity is :nesting(nest) and nest.laid == now {
    waters.get(Int(nest.lake)) is some(water) and basin.brim(nest.lake) - water.depth >= 1000
  } else {
    true
  }
}

pub proof fn lawful_nests_are_below_the_brim(
  before: [Pair],
  after: [Pair],
  now: Hour,
  waters: [Water],
  news: [News],
) {
  require every was in before { has_a_possible_past(was, now - 1) }
  require every lake: Lake {
    waters.get(Int(lake)) is some(water) and water.depth <= basin.brim(lake)
  }

  require flock_laws.accounts_for_every_pair(before, after, now, waters, news)
  claim every pair in after {
    has_a_possible_past(pair, now) and nested_below_the_brim(pair, now, waters)
  }
}
