// What ties the rings of nests to the pairs that made them. None of this code ever runs.
import ./atlas { Lake }
import ./calendar { Hour }
import ./colony { Fate, Shore }
import ./flock { Water }
import ./flock_laws
import ./laws
import ./pair { Pair }

// Each pair on a nest has a scrape of its own that's in use, and no other scrape is.
pub spec fn rings_match_pairs(pairs: [Pair], shores: [Shore]) -> Bool {
  are_in_order(shores)
    and (every pair in pairs { has_its_scrape(pair, shores) })
    and (every later in 0..pairs.size {
      every earlier in 0..later { not share_a_site(pairs[earlier], pairs[later]) }
    })
    and (every lake: Lake {
      shores[Int(lake)].nests_in_use == pairs_nesting_at(pairs, lake)
    })
}

// In the hour that a pair's nest ends, its scrape is marked with what really became of it, and why.
pub spec fn marks_its_fate(pair: Pair, shores: [Shore], now: Hour, waters: [Water]) -> Bool {
  :nesting(nest) = pair.activity else return true
  sight = flock_laws.true_sight(pair, waters)
  errand = laws.nest_ending(pair, now, sight) else return true
  loss = laws.cause_of_loss(sight)
  fate: Fate = if errand == :raised_young { :raised(now) } else { :abandoned(now, loss) }
  shores.get(Int(nest.lake)) is some(shore)
    and shore.remembers(nest.site, colony.scrape_of(nest, fate))
}

pub spec fn keep_their_rings(before: [Shore], after: [Shore]) -> Bool {
  before.size == after.size
    and every index, shore in after { colony.keeps_its_rings(before[index], shore) }
}

pub spec fn are_in_order(shores: [Shore]) -> Bool {
  shores.size == Lake.all.size and every index, shore in shores { Int(shore.lake) == index }
}

pub spec fn has_its_scrape(pair: Pair, shores: [Shore]) -> Bool {
  :nesting(nest) = pair.activity else return true
  shores.get(Int(nest.lake)) is some(shore) and shore.is_using(nest)
}

pub spec fn share_a_site(one: Pair, other: Pair) -> Bool {
  one.activity is :nesting(first)
    and other.activity is :nesting(second)
    and (first.lake, first.site) == (second.lake, second.site)
}

pub spec fn pairs_nesting_at(pairs: [Pair], lake: Lake) -> Int {
  pairs.count(pair => nests_at(pair, lake))
}

spec fn nests_at(pair: Pair, lake: Lake) -> Bool {
  pair.activity is :nesting(nest) and nest.lake == lake
}

pub spec fn scrapes_of_others(shore: Shore, pair: Pair) -> Int {
  shore.nests_in_use - (if nests_at(pair, shore.lake) { 1 } else { 0 })
}
