// How a pair decides whether to nest. It goes only by what it has seen for itself: two waterlines,
// the food that it's catching and the room on the shore.
import ./basin { microns_per_mm, too_shallow }
import ./calendar { hours_per_day }
import ./fat

pub const incubation = 20 * hours_per_day

// The time from laying an egg until its chick can fly.
pub const time_for_chicks = 50 * hours_per_day

// The time between a pair's looks at the waterline.
pub const look_interval = 3 * hours_per_day

// Anything less than this between two looks is no fall. Even a lake that's spilling stands a little
// lower in a hotter month.
const least_fall = microns_per_mm

// However slowly a lake seems to be falling, a pair reckons on at least this many microns between
// looks, which is the rate in midwinter. Anything slower is the work of rain or creeks, and a pair
// doesn't count on those to go on.
const slowest_fall = 300 * look_interval

// A pair that catches less than this in an hour doesn't expect the lake to feed chicks too.
pub const ration_for_nesting = 170

// A pair's estimates, as a percentage of what the waterline really suggests.
pub type Optimism = Int where 70 <= it <= 135

pub type Clutch = Int where 2 <= it <= 4

// How many more hours a pair thinks that the water will last, or none if it hasn't seen it fall.
pub fn estimate_life(depth_before: Size, depth_now: Size, optimism: Optimism) -> Size? {
  claim (result is none) == (depth_before - depth_now < 1000)

  // It's no more than the fall that the pair saw suggests, scaled by its optimism.
  claim if result is some(hours) {
    hours * (depth_before - depth_now) * 100 <= max(depth_now - too_shallow, 0) * 72 * optimism
  }

  // Even the boldest pair expects no more than the water that's there could give without rain.
  claim if result is some(hours) {
    hours * 300 * 100 <= max(depth_now - too_shallow, 0) * optimism
  }

  // Nor is it a whole hour less than the pair has reason to expect, which would waste a good lake.
  claim if result is some(hours) {
    (hours + 1) * max(depth_before - depth_now, 300 * 72) * 100
      > (depth_now - 40_000) * 72 * optimism
  }

  claim if result is some(hours) {
    (hours < 50 * 24) == looks_too_brief(depth_before, depth_now, optimism)
  }

  if depth_before - depth_now < least_fall { return none }
  fall = max(depth_before - depth_now, slowest_fall)
  max(depth_now - too_shallow, 0) * look_interval * optimism / (fall * 100)
}

// Whether a pair that has seen this fall in three days gives the water less than 50 days.
pub spec fn looks_too_brief(depth_before: Int, depth_now: Int, optimism: Int) -> Bool {
  opaque

  (depth_now - 40_000) * 3 * optimism < 50 * max(depth_before - depth_now, 300 * 72) * 100
}

// What a pair knows when it makes up its mind. `spare_fat` is what it has beyond its fare to the
// sea, and `ration` is what it catches in an hour.
pub data Prospect { estimate: Size?, ration: Size, has_room: Bool, spare_fat: Size }

// What a pair that stays is waiting for, and why one moves on.
pub type Doubt = water_not_falling | food_scarce | too_thin
pub type Reason = water_too_brief | crowded | food_scarce

pub type Verdict = nest(eggs: Clutch, estimate: Size) | wait(Doubt) | move_on(Reason)

// A pair keeps this much in hand after laying, for lean days on the nest.
const fat_for_lean_days = 20 * hours_per_day * fat.upkeep

pub fn judge(prospect: Prospect, is_out_of_patience: Bool) -> Verdict {
  claim (result is :nest(_, _))
    == (prospect.estimate is some(hours)
      and hours >= time_for_chicks
      and prospect.has_room
      and prospect.ration >= ration_for_nesting
      and prospect.spare_fat >= 2 * fat.mg_per_egg + fat_for_lean_days)
  claim if result is :nest(eggs, estimate) {
    prospect.estimate == estimate and eggs * fat.mg_per_egg <= prospect.spare_fat
  }

  estimate = prospect.estimate else return :wait(:water_not_falling)
  if estimate < time_for_chicks { return :move_on(:water_too_brief) }
  if not prospect.has_room { return :move_on(:crowded) }
  if prospect.ration < ration_for_nesting {
    return if is_out_of_patience { :move_on(:food_scarce) } else { :wait(:food_scarce) }
  }

  affordable = (prospect.spare_fat - fat_for_lean_days) / fat.mg_per_egg
  eggs = Clutch.of(min(affordable, 4)) else return :wait(:too_thin)
  :nest(eggs, estimate)
}
