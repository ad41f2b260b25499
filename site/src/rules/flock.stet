// All of the continent's stilts, and how their number rises and falls.
import random
import ./activity { Nest }
import ./atlas { Coast, Lake }
import ./calendar { Hour, hours_per_year }
import ./colony { Shore }
import ./fat
import ./flock_laws
import ./judgment { Optimism, Reason }
import ./laws
import ./news { News }
import ./pair { Event, Pair, Sight }
import ./shore_laws

pub const founding_pairs = 240
pub const fewest_pairs = 120

// The coasts can't keep more pairs than this, so beyond it the grown ones die sooner.
pub const most_pairs = 540
const lifespan = 6 * hours_per_year

// What a lake offers in this hour.
pub data Water { depth: Size, ration: Size }

// `pairs` is in order of age, oldest first.
pub type Flock { pub readonly pairs: List<Pair>, next_id: Size, rng: random.Rng }
  // The stilts can't die out, however long the drought.
  claim @pairs.size >= 120
  // No two pairs have the same id, so one can't be counted twice or stand in for another.
  claim every later in 0..@pairs.size {
    every earlier in 0..later { @pairs[earlier].id < @pairs[later].id }
  }
  claim every pair in @pairs { pair.id < @next_id }

pub fn Flock.new(seed: Int) -> Flock {
  claim every pair in result.pairs { pair.activity is :resting(_) and pair.sent_to is none }

  var rng = random.new(seed), pairs = List<Pair>()
  for id in 0..founding_pairs {
    home = Coast.all[rng.below(Coast.all.size)]
    fledged = (id - founding_pairs) * (lifespan - hours_per_year) / founding_pairs
    pairs.push(Pair.on_coast(id, home, 70 + rng.below(66), fledged))
  }

  Flock { pairs, next_id: founding_pairs, rng }
}

// Does nothing if that pair has died.
pub fn Flock.send_pair(edit self, id: Int, choice: Lake?) {
  claim identical(self, Flock { ..old self, pairs: @pairs })
  claim flock_laws.sends_just_one(old @pairs, @pairs, id, choice)

  at = @pairs.find_where(pair => pair.id == id) else return
  @pairs[at].send_to(choice)
}

// `waters` and `shores` have an item for each lake.
pub fn Flock.pass_hour(
  edit self,
  now: Hour,
  waters: [Water],
  news: [News],
  edit shores: List<Shore>,
) -> List<Event> {
  proved require shore_laws.rings_match_pairs(@pairs, shores)
  proved require every pair in @pairs { flock_laws.took_off_before(pair, now) }
  claim shore_laws.rings_match_pairs(@pairs, shores)
  claim shore_laws.keep_their_rings(old shores, shores)
  claim every pair in old @pairs { shore_laws.marks_its_fate(pair, shores, now, waters) }

  // No stilt turns up at a lake, or heads for one, of which there has been no news.
  claim every lake: Lake {
    if has_visitor(@pairs, lake) {
      has_visitor(old @pairs, lake) or news.any(item => item.lake == lake)
    }
  }

  claim flock_laws.accounts_for_every_pair(old @pairs, @pairs, now, waters, news)
  claim flock_laws.loses_no_pair_inland(old @pairs, @pairs, now, waters, news)
  claim flock_laws.grows_only_by_its_nests(old @pairs, @pairs, now, waters)
  claim flock_laws.are_reported(old @pairs, result, now, waters)
  claim flock_laws.departures_are_reported(@pairs, result, now)

  spec before = @pairs
  var events = List<Event>()
  for index in 0..@pairs.size {
    invariant before.size <= @pairs.size

    // The pairs before this one have lived their hour, and the rest haven't.
    invariant every done in 0..index {
      sight = flock_laws.true_sight(before[done], waters)
      laws.all_hold(before[done], @pairs[done], now, sight, news)
    }

    invariant every waiting in index..before.size { identical(@pairs[waiting], before[waiting]) }

    // The young come last.
    invariant every young in before.size..@pairs.size {
      any parents in before { flock_laws.is_young_of(parents, @pairs[young], now, waters) }
    }

    invariant flock_laws.are_reported(before[..index], events, now, waters)
    invariant flock_laws.departures_are_reported(@pairs, events, now)

    // No nest adds more than one pair.
    invariant @pairs.size - before.size
      <= before[..index].count(pair => flock_laws.raises_young(pair, now, waters))

    // The shores are kept up as it goes.
    invariant shore_laws.rings_match_pairs(@pairs, shores)

    // Finished places stay as they are.
    invariant shore_laws.keep_their_rings(old shores, shores)

    // Each nest that has ended is marked.
    invariant every done in 0..index {
      shore_laws.marks_its_fate(before[done], shores, now, waters)
    }

    spec flock_size = @pairs.size
    event = live_an_hour(edit @pairs[index], now, waters, news, edit shores) else continue
    if event is :raised(nest) { @add_young(copy @pairs[index], nest, now) }
    prove every young in flock_size..@pairs.size {
      flock_laws.is_young_of(before[index], @pairs[young], now, waters)
    }

    events.push(event)
  }

  prove flock_laws.accounts_for_every_pair(before, @pairs, now, waters, news)
  prove every at, was in before {
    laws.all_hold(was, @pairs[at], now, flock_laws.true_sight(was, waters), news)
      and (@pairs[at].activity is not :resting(_) or flock_laws.is_by_the_sea(was, now))
  }

  @lose_oldest(now)
  events
}

// Shows a pair its lake, and marks on the shore what it then does with a nest.
fn live_an_hour(
  edit pair: Pair,
  now: Hour,
  waters: [Water],
  news: [News],
  edit shores: List<Shore>,
) -> Event? {
  proved require shore_laws.are_in_order(shores) and shore_laws.has_its_scrape(pair, shores)
  proved require flock_laws.took_off_before(pair, now)
  claim shore_laws.are_in_order(shores) and shore_laws.has_its_scrape(pair, shores)
  claim shore_laws.keep_their_rings(old shores, shores)
  claim shore_laws.marks_its_fate(old pair, shores, now, waters)

  // It leaves every other pair's nest alone.
  claim every other: Pair {
    if shore_laws.has_its_scrape(other, old shores)
        and not shore_laws.share_a_site(other, old pair) {
      shore_laws.has_its_scrape(other, shores) and not shore_laws.share_a_site(other, pair)
    }
  }

  claim every lake: Lake {
    shore_laws.scrapes_of_others(shores[Int(lake)], pair)
      == shore_laws.scrapes_of_others((old shores)[Int(lake)], old pair)
  }

  spec sight = flock_laws.true_sight(old pair, waters)
  claim laws.all_hold(old pair, pair, now, sight, news)
  claim if (old pair).activity.place() is :lake(lake) and not (old shores)[Int(lake)].is_crowded() {
    laws.takes_a_good_chance(old pair, pair, now, laws.with_room(sight))
  }

  // No pair is turned away as crowded from a lake that isn't, or blames the shrimp for one that is.
  claim if result is some(:passed_over(lake, :crowded)) { (old shores)[Int(lake)].is_crowded() }
  claim if (old pair).activity.place() is :lake(lake) {
    is_crowded = (old shores)[Int(lake)].is_crowded()
    seen = if is_crowded { laws.without_room(sight) } else { laws.with_room(sight) }
    laws.leaves_for_true_reasons(old pair, pair, now, seen)
  }

  // It's reported as moving on just when it does, and for the reason that it will give.
  claim every lake: Lake {
    every reason: Reason {
      flock_laws.has_just_moved_on(pair, now, lake, reason)
        == (result == some(:passed_over(lake, reason)))
    }
  }

  claim (result is some(:raised(_))) == flock_laws.raises_young(old pair, now, waters)
  claim (result is some(:walked_away(_, _))) == flock_laws.walks_away(old pair, now, waters)
  claim if result is some(:raised(nest)) {
    (old pair).activity is :nesting(was)
      and laws.is_same_nest(was, nest)
      and nest.young_fat.left == laws.fat_of_chicks(was, now, sight)
  }

  event = try pair.pass_hour(now, sight_of(pair, waters, shores), news)
  match event {
    :laid(nest) => shores[Int(nest.lake)].add_nest(nest)
    :raised(nest) => shores[Int(nest.lake)].end_nest(nest, :raised(now))
    :walked_away(nest, loss) => shores[Int(nest.lake)].end_nest(nest, :abandoned(now, loss))
    :passed_over(_, _) => {}
  }

  event
}

// Whether any pair is at this lake, or on its way there.
pub fn has_visitor(pairs: [Pair], lake: Lake) -> Bool {
  pairs.any(pair => pair.activity.place() == :lake(lake))
}

// A pair sees the lake that it's at or is about to land on, and no other.
fn sight_of(pair: Pair, waters: [Water], shores: [Shore]) -> Sight {
  :lake(lake) = pair.activity.place() else return Sight {}
  water = waters[Int(lake)]
  Sight { depth: water.depth, ration: water.ration, free_site: shores[Int(lake)].free_site() }
}

// About a fifth of fledglings live to breed. They take after their parents, so rain that rewards
// gamblers makes the whole flock bolder.
fn Flock.add_young(edit self, parents: Pair, nest: Nest, now: Hour) {
  proved require nest.young_fat.left >= fat.fare_to_sea(nest.lake)

  if @rng.below(10) >= nest.eggs { return }
  optimism = Optimism((parents.optimism + @rng.below(21) - 10).clamp(70, 135))
  home = if @rng.below(3) == 0 { Coast.all[@rng.below(Coast.all.size)] } else { parents.home }
  @pairs.push(Pair.fledge(@next_id, home, optimism, nest, now))
  @next_id += 1
}

// A pair only dies on the coast, so that no nest is left without its owners. The young are spared.
fn Flock.lose_oldest(edit self, now: Hour) {
  claim every pair in @pairs {
    any was in old @pairs { identical(was, pair) }
  }

  claim every was in old @pairs {
    flock_laws.may_die(was, now) or any pair in @pairs { identical(was, pair) }
  }

  // The flock stays over 540 only for as long as there's none that may die.
  claim if old @pairs.size > 540 and (old @pairs).any(was => flock_laws.may_die(was, now)) {
    @pairs.size == old @pairs.size - 1
  }

  claim every lake: Lake {
    shore_laws.pairs_nesting_at(@pairs, lake) == shore_laws.pairs_nesting_at(old @pairs, lake)
  }

  claim every lake: Lake {
    every reason: Reason {
      flock_laws.pairs_moving_on(@pairs, now, lake, reason)
        == flock_laws.pairs_moving_on(old @pairs, now, lake, reason)
    }
  }

  claim old @pairs.size - 1 <= @pairs.size <= old @pairs.size

  oldest = @pairs.find_where(pair => pair.activity is :resting(_) and now >= pair.comes_of_age())
    else return
  is_old = now - @pairs[oldest].fledged >= lifespan
  if @pairs.size > most_pairs or (is_old and @pairs.size > fewest_pairs) {
    _ = @pairs.remove(oldest)
  }
}
