// The laws that every hour of a pair's life obeys. Each compares the pair before that hour with the
// pair after it, and `Pair.pass_hour` is proved to keep them all. None of this code ever runs. It
// has its own numbers, so that a slip in one of the code's can't change a law too.
//
// Six of the sections begin with a function that gathers their laws. Put a new law in one of those,
// and both the pair and the flock are held to it.
import ./activity { Errand, Flight, Loss, Nest, first_site }
import ./atlas
import ./calendar { Hour }
import ./fat { Reserve }
import ./judgment { Reason }
import ./lessons { Letdown, Outcome }
import ./news { News }
import ./pair { Event, Pair, Sight }

// ---- The laws together ----

// What the flock and the world are held to. Their laws know a lake's water but not its room, which
// changes within the hour as pairs take their turns. So this asks only that the pair behaved as it
// should on a shore with room, or on one without. `flock.live_an_hour` claims which that was.
//
// Just two laws are left out. `takes_a_good_chance` says nothing unless the room is known, so it's
// claimed by `live_an_hour` too. `reports_truly` is about a report, which no pair keeps, and what
// comes of the reports is claimed in flock_laws.stet and shore_laws.stet.
pub spec fn all_hold(before: Pair, after: Pair, now: Hour, sight: Sight, news: [News]) -> Bool {
  opaque

  judging_laws_hold(before, after, now, sight)
    and nest_laws_hold(before, after, now, sight)
    and fat_laws_hold(before, after, sight)
    and flight_laws_hold(before, after, now)
    and setting_out_laws_hold(before, after, now, news)
    and learning_laws_hold(before, after, now, sight)
    and never_nests_hopelessly(before, after, with_room(sight))
    and (leaves_for_true_reasons(before, after, now, with_room(sight))
      or leaves_for_true_reasons(before, after, now, without_room(sight)))
}

// ---- Terms that the laws share ----

spec fn new_flight(before: Pair, after: Pair) -> Flight? {
  if before.activity is :flying(_) { none } else { after.activity.flight() }
}

spec fn new_nest(before: Pair, after: Pair) -> Nest? {
  if before.activity is :nesting(_) { none } else { after.activity.nest() }
}

pub spec fn leaves_as(before: Pair, after: Pair, errand: Errand) -> Bool {
  new_flight(before, after) is some(flight) and flight.errand == errand
}

// What two birds have left after an hour at a lake. They eat their ration, up to the 160 g that
// they can carry, and burn 50 mg. It's negative if they've starved.
spec fn fat_after_feeding(reserve: Reserve, sight: Sight) -> Int {
  min(reserve.left + sight.ration, 160_000) - 50
}

// ---- Judging the water ----

pub spec fn judging_laws_hold(before: Pair, after: Pair, now: Hour, sight: Sight) -> Bool {
  nests_on_its_own_estimate(before, after, now, sight)
    and remembers_truly(before, after, now, sight)
}

// A pair nests only if its own estimate, from the waterline now and the one that it saw three days
// ago, covers the fifty days that chicks need.
pub spec fn nests_on_its_own_estimate(before: Pair, after: Pair, now: Hour, sight: Sight) -> Bool {
  if new_nest(before, after) is some(nest) {
    before.activity is :judging(visit)
      and visit.lake == nest.lake
      and visit.looked == now - 3 * 24
      and judgment.estimate_life(visit.depth_seen, sight.depth, before.optimism) == nest.estimate
      and nest.estimate >= 50 * 24
      and nest.laid == now
  } else {
    true
  }
}

// What a pair remembers of a waterline is what was really there when it looked.
pub spec fn remembers_truly(before: Pair, after: Pair, now: Hour, sight: Sight) -> Bool {
  if after.activity is :judging(visit) {
    before.activity == after.activity or (visit.looked == now and visit.depth_seen == sight.depth)
  } else {
    true
  }
}

// ---- On the nest ----

pub spec fn nest_laws_hold(before: Pair, after: Pair, now: Hour, sight: Sight) -> Bool {
  keeps_its_bet(before, after)
    and chicks_earn_their_fat(before, after, now, sight)
    and keeps_no_nest_on_salt(after, sight)
    and sees_its_nest_through(before, after, now, sight)
}

// A nest keeps the place, the laying date, the eggs and the estimate that it began with.
pub spec fn keeps_its_bet(before: Pair, after: Pair) -> Bool {
  if before.activity is :nesting(was) and after.activity is :nesting(nest) {
    is_same_nest(was, nest)
  } else {
    true
  }
}

pub spec fn is_same_nest(one: Nest, other: Nest) -> Bool {
  (one.lake, one.site, one.laid, one.eggs, one.estimate)
    == (other.lake, other.site, other.laid, other.eggs, other.estimate)
}

// Chicks begin with no fat, and have only what they've caught since they hatched.
pub spec fn chicks_earn_their_fat(before: Pair, after: Pair, now: Hour, sight: Sight) -> Bool {
  :nesting(nest) = after.activity else return true
  if before.activity is :nesting(was) {
    nest.young_fat.left == fat_of_chicks(was, now, sight)
  } else {
    nest.young_fat.left == 0
  }
}

// The fat that a nest's chicks have at the end of this hour, which is negative if they've starved.
// They hatch after 20 days, and then eat their ration and burn 50 mg, as their parents do.
pub spec fn fat_of_chicks(nest: Nest, now: Hour, sight: Sight) -> Int {
  if now - nest.laid < 20 * 24 { return nest.young_fat.left }
  fat_after_feeding(nest.young_fat, sight)
}

// No eggs or chicks are kept on a lake that has dried.
pub spec fn keeps_no_nest_on_salt(after: Pair, sight: Sight) -> Bool {
  after.activity is not :nesting(_) or sight.depth >= 40_000
}

// How a pair's nest has to end in this hour, if it has one that does. A pair walks away when the
// water or the food gives out, and at no other time. Otherwise it stays until its chicks are fifty
// days from the egg and have the fat to reach the sea.
pub spec fn nest_ending(pair: Pair, now: Hour, sight: Sight) -> Errand? {
  :nesting(nest) = pair.activity else return none
  fare = fat.fare_to_sea(nest.lake)
  own_fat = fat_after_feeding(pair.reserve, sight)
  if sight.depth < 40_000 or own_fat < fare or fat_of_chicks(nest, now, sight) < 0 {
    :walked_away
  } else if now - nest.laid >= 50 * 24 and fat_of_chicks(nest, now, sight) >= fare {
    :raised_young
  } else {
    none
  }
}

// The lake dried if it's under 4 cm in the hour that a nest is lost, and otherwise the shrimp gave
// out.
pub spec fn cause_of_loss(sight: Sight) -> Loss {
  if sight.depth < 40_000 { :lake_dried } else { :shrimp_gave_out }
}

pub spec fn sees_its_nest_through(before: Pair, after: Pair, now: Hour, sight: Sight) -> Bool {
  match nest_ending(before, now, sight) {
    some(errand) => leaves_as(before, after, errand)
    none => before.activity is not :nesting(_) or after.activity is :nesting(_)
  }
}

// ---- Fat ----

pub spec fn fat_laws_hold(before: Pair, after: Pair, sight: Sight) -> Bool {
  pays_its_way(before, after)
    and pays_for_living(before, after)
    and eats_only_its_share(before, after, sight)
}

// Each kilometer costs 25 mg of fat and each egg 12 g, and both are paid for at the start.
pub spec fn pays_its_way(before: Pair, after: Pair) -> Bool {
  km = if new_flight(before, after) is some(flight) {
    atlas.km_between(flight.from, flight.to)
  } else {
    0
  }

  eggs = if new_nest(before, after) is some(nest) { nest.eggs } else { 0 }
  after.reserve.on_flights == before.reserve.on_flights + km * 25
    and after.reserve.on_eggs == before.reserve.on_eggs + eggs * 12_000
}

// An hour on the ground costs 50 mg, which only a pair that's leaving may be spared. Fat that has
// gone on living never comes back.
pub spec fn pays_for_living(before: Pair, after: Pair) -> Bool {
  cost = after.reserve.on_living - before.reserve.on_living
  if before.activity is :flying(_) {
    cost == 0
  } else {
    cost == 50 or (cost == 0 and after.activity is :flying(_))
  }
}

// A pair eats nothing in the air, and no more than its ration at a lake.
pub spec fn eats_only_its_share(before: Pair, after: Pair, sight: Sight) -> Bool {
  meal = after.reserve.eaten - before.reserve.eaten
  match before.activity {
    :resting(_) => 0 <= meal <= 140
    :flying(_) => meal == 0
    :judging(_) | :nesting(_) => 0 <= meal <= sight.ration
  }
}

// ---- Flying ----

pub spec fn flight_laws_hold(before: Pair, after: Pair, now: Hour) -> Bool {
  moves_only_by_flying(before, after, now)
    and flies_the_whole_way(before, after, now)
    and leaves_a_true_thread(before, after)
}

// A pair gets somewhere new only by a flight from where it was, so no journey is free.
pub spec fn moves_only_by_flying(before: Pair, after: Pair, now: Hour) -> Bool {
  match new_flight(before, after) {
    some(flight) => flight.from == before.activity.place() and flight.left == now
    none => after.activity.place() == before.activity.place()
  }
}

// A pair covers 11 km in an hour. It stays on its flight until it has covered them all, and then it
// lands.
pub spec fn flies_the_whole_way(before: Pair, after: Pair, now: Hour) -> Bool {
  :flying(flight) = before.activity else return true
  if has_arrived(flight, now) {
    after.activity is :resting(_) | :judging(_)
  } else {
    after.activity == before.activity
  }
}

pub spec fn has_arrived(flight: Flight, now: Hour) -> Bool {
  (now - flight.left) * 11 > atlas.km_between(flight.from, flight.to)
}

// A flight's errand gives its thread a color, so only a pair that had a nest can leave gold or
// black.
pub spec fn leaves_a_true_thread(before: Pair, after: Pair) -> Bool {
  flight = new_flight(before, after) else return true
  match flight.errand {
    :chasing_rain => before.activity is :resting(_) and flight.to is :lake(_)
    :moving_on => before.activity is :judging(_)
    :raised_young | :walked_away => before.activity is :nesting(_) and flight.to is :coast(_)
    :first_flight => false
  }
}

// ---- Setting out for a lake ----

pub spec fn setting_out_laws_hold(before: Pair, after: Pair, now: Hour, news: [News]) -> Bool {
  follows_only_past_rain(before, after, now, news)
    and waits_until_grown(before, after, now)
    and keeps_its_own_hours(before, after, now)
    and keeps_to_the_choice(before, after)
    and goes_as_soon_as_it_can(before, after, now, news)
}

// A pair sets out for a lake only after news of a flood there has had time to reach it, at 24 km an
// hour. That's never news that it's ignoring, even if it only began to in this hour.
pub spec fn follows_only_past_rain(before: Pair, after: Pair, now: Hour, news: [News]) -> Bool {
  if new_flight(before, after) is some(flight) and flight.to is :lake(lake) {
    any item in news {
      item.lake == lake
        and atlas.km_between(:lake(lake), flight.from) < (now - item.sent) * 24
        and not is_ignoring(after, item, now)
    }
  } else {
    true
  }
}

// No pair sets out for a lake until 180 days after it fledged.
pub spec fn waits_until_grown(before: Pair, after: Pair, now: Hour) -> Bool {
  flight = new_flight(before, after) else return true
  flight.to is :coast(_) or now - before.fledged >= 180 * 24
}

// A pair that nobody has sent anywhere leaves the coast only at dusk, on one evening in three.
pub spec fn keeps_its_own_hours(before: Pair, after: Pair, now: Hour) -> Bool {
  before.sent_to is not none
    or not leaves_as(before, after, :chasing_rain)
    or now.floor_mod(72) == before.id % 3 * 24 + 17 + before.id % 4
}

// While the viewer's choice stands, a pair sets out for no other lake. Setting out uses it up, and
// nothing else in a pair's life makes, changes or ends one.
pub spec fn keeps_to_the_choice(before: Pair, after: Pair) -> Bool {
  if new_flight(before, after) is some(flight) and flight.to is :lake(lake) {
    (before.sent_to is none or before.sent_to == lake) and after.sent_to is none
  } else {
    after.sent_to == before.sent_to
  }
}

// A pair that has been sent to a lake, and is on the coast or moving on, sets out in the first hour
// that it's grown, has news that it isn't ignoring, and has the fat to get there and on to the sea.
pub spec fn goes_as_soon_as_it_can(before: Pair, after: Pair, now: Hour, news: [News]) -> Bool {
  lake = before.sent_to else return true
  if before.activity is not :resting(_) and not leaves_as(before, after, :moving_on) { return true }
  from = before.activity.place()
  fat_at_takeoff = after.reserve.left + after.reserve.on_flights - before.reserve.on_flights
  can_go = now - before.fledged >= 180 * 24
    and fat_at_takeoff >= atlas.km_between(from, :lake(lake)) * 25 + fat.fare_to_sea(lake)
    and any item in news {
      item.lake == lake
        and atlas.km_between(:lake(lake), from) < (now - item.sent) * 24
        and not is_ignoring(after, item, now)
    }

  not can_go or after.activity.flight()?.to == some(:lake(lake))
}

// ---- What a pair learns ----

pub spec fn learning_laws_hold(before: Pair, after: Pair, now: Hour, sight: Sight) -> Bool {
  stays_itself(before, after)
    and learns_only_from_its_nest(before, after, now, sight)
    and remembers_brief_water(before, after, now, sight)
}

// A pair can't become another.
pub spec fn stays_itself(before: Pair, after: Pair) -> Bool {
  (after.id, after.home, after.fledged) == (before.id, before.home, before.fledged)
}

// A pair's optimism changes only in the hour that its own nest ends, and by just that lesson. So it
// can't grow bolder to suit a lake.
pub spec fn learns_only_from_its_nest(before: Pair, after: Pair, now: Hour, sight: Sight) -> Bool {
  after.optimism == optimism_learned(before, now, sight)
}

pub spec fn optimism_learned(pair: Pair, now: Hour, sight: Sight) -> Int {
  match nest_ending(pair, now, sight) {
    some(:raised_young) => min(pair.optimism + 3, 135)
    some(:walked_away) => max(pair.optimism - 15, 70)
    else => pair.optimism
  }
}

// A pair remembers the real depth and the hour of the last water that it found too brief. Nothing
// else makes, changes or ends that memory.
pub spec fn remembers_brief_water(before: Pair, after: Pair, now: Hour, sight: Sight) -> Bool {
  if reason_to_move_on(before, now, sight) == some(:water_too_brief) {
    after.letdown == Letdown { depth: sight.depth, hour: now }
  } else {
    after.letdown == before.letdown
  }
}

// For 180 days from that hour, it ignores news of that depth or less, unless that's of 80 cm or
// more.
pub spec fn is_ignoring(pair: Pair, item: News, now: Hour) -> Bool {
  pair.letdown is some(letdown)
    and now - letdown.hour < 180 * 24
    and item.depth <= letdown.depth
    and item.depth < 800_000
}

// ---- The laws that turn on whether the shore has room ----

// The same water, on a shore that has room for a nest. Only `reports_truly` asks which site is
// free, so for the other laws any site will do.
pub spec fn with_room(sight: Sight) -> Sight { Sight { ..sight, free_site: first_site } }

pub spec fn without_room(sight: Sight) -> Sight { Sight { ..sight, free_site: none } }

// However bold a pair is, it never wastes eggs on less than 30 cm of water, on a full shore, or
// where two birds catch less than 170 mg in an hour.
pub spec fn never_nests_hopelessly(before: Pair, after: Pair, sight: Sight) -> Bool {
  new_nest(before, after) is none
    or (sight.depth >= 300_000 and sight.free_site is not none and sight.ration >= 170)
}

// Nor does a pair pass up a good lake. It nests when it next looks at the waterline, if the water,
// the food and the room will do, and it has 48 g to spare for two eggs and for lean days.
pub spec fn takes_a_good_chance(before: Pair, after: Pair, now: Hour, sight: Sight) -> Bool {
  :judging(visit) = before.activity else return true
  spare_fat = fat_after_feeding(before.reserve, sight) - fat.fare_to_sea(visit.lake)
  is_good = visit.looked == now - 3 * 24
    and judgment.estimate_life(visit.depth_seen, sight.depth, before.optimism) is some(hours)
    and hours >= 50 * 24
    and sight.ration >= 170
    and sight.free_site is not none
    and spare_fat >= 48_000
  is_good == (after.activity is :nesting(_))
}

// The laws that turn on why a pair moves on, and so on whether the shore had room for it.
pub spec fn leaves_for_true_reasons(before: Pair, after: Pair, now: Hour, sight: Sight) -> Bool {
  moves_on_only_for_a_reason(before, after, now, sight)
    and keeps_a_true_diary(before, after, now, sight)
}

// Why a pair has to move on in this hour, if it does. It leaves at once if the lake is dry or it's
// starving. When it looks at the waterline it weighs the water, then the room, and then, once it
// has waited for 14 days, the shrimp.
pub spec fn reason_to_move_on(pair: Pair, now: Hour, sight: Sight) -> Reason? {
  :judging(visit) = pair.activity else return none
  own_fat = fat_after_feeding(pair.reserve, sight)
  if sight.depth < 40_000 { return :water_too_brief }
  if own_fat < fat.fare_to_sea(visit.lake) { return :food_scarce }
  if visit.looked != now - 3 * 24 or visit.depth_seen - sight.depth < 1000 { return none }
  if judgment.looks_too_brief(visit.depth_seen, sight.depth, pair.optimism) {
    return :water_too_brief
  }

  if sight.free_site is none { return :crowded }
  if sight.ration < 170 and now - visit.arrived >= 14 * 24 { :food_scarce } else { none }
}

pub spec fn moves_on_only_for_a_reason(before: Pair, after: Pair, now: Hour, sight: Sight) -> Bool {
  leaves_as(before, after, :moving_on) == (reason_to_move_on(before, now, sight) is not none)
}

// How a pair's visit has to end in this hour, if it does.
pub spec fn outcome_of_visit(pair: Pair, now: Hour, sight: Sight) -> Outcome? {
  if reason_to_move_on(pair, now, sight) is some(reason) { return :moved_on(reason) }
  :nesting(nest) = pair.activity else return none
  ending = nest_ending(pair, now, sight) else return none
  if ending == :raised_young { :raised(nest.eggs) } else { :lost_nest(cause_of_loss(sight)) }
}

// As a pair leaves a lake, that visit goes at the top of its last five, with what really came of
// it. Nothing else changes them.
pub spec fn keeps_a_true_diary(before: Pair, after: Pair, now: Hour, sight: Sight) -> Bool {
  (was, visits) = (before.past_visits, after.past_visits)
  outcome = outcome_of_visit(before, now, sight) else return visits == was
  visits.size == min(was.size + 1, 5)
    and before.activity.place() == :lake(visits[0].lake)
    and (visits[0].left, visits[0].outcome) == (now, outcome)
    and visits[0].lesson == after.optimism - before.optimism
    and every at in 1..visits.size { visits[at] == was[at - 1] }
}

// ---- What a pair reports ----

// The rings and the totals are kept from these reports, so a pair makes one whenever it begins or
// ends a nest or moves on, and it tells the same story as the pair's thread.
pub spec fn reports_truly(
  before: Pair,
  after: Pair,
  event: Event?,
  now: Hour,
  sight: Sight,
) -> Bool {
  match event {
    some(:laid(nest)) => new_nest(before, after) == nest and sight.free_site == nest.site
    some(:raised(nest)) => leaves_as(before, after, :raised_young)
      and before.activity is :nesting(was)
      and is_same_nest(was, nest)
      and nest.young_fat.left == fat_of_chicks(was, now, sight)
    some(:walked_away(nest, loss)) => leaves_as(before, after, :walked_away)
      and loss == cause_of_loss(sight)
      and before.activity is :nesting(was)
      and is_same_nest(was, nest)
    some(:passed_over(lake, reason)) => leaves_as(before, after, :moving_on)
      and before.activity.place() == :lake(lake)
      and reason_to_move_on(before, now, sight) == reason
    none => (before.activity is :nesting(_)) == (after.activity is :nesting(_))
      and not leaves_as(before, after, :moving_on)
  }
}

// Chicks are never raised in under fifty days, or on a lake that has dried. That's no further law,
// since it follows from these two, but it would catch a slip in `nest_ending`.
pub proof fn raises_young_honestly(
  before: Pair,
  after: Pair,
  event: Event?,
  now: Hour,
  sight: Sight,
) {
  require reports_truly(before, after, event, now, sight)
  require sees_its_nest_through(before, after, now, sight)
  claim event is not some(:raised(_))
    or (before.activity is :nesting(nest) and now - nest.laid >= 50 * 24 and sight.depth >= 40_000)
}
