// The water in one lake and its creeks. All of it is measured in microns of the lake's depth.
import ./atlas { Lake }
import ./calendar { Hour }
import ./creeks { Reach, reaches_per_lake }

pub const microns_per_mm = 1000

// Below this, the lake is a crust of brine in which neither shrimp nor chicks can live.
pub const too_shallow = 40 * microns_per_mm

// Water that's shallower than this warms up, and goes faster than its waterline has led one to
// expect.
const warm_depth = 400 * microns_per_mm

// Each hour, one part in this many of a reach's water moves downstream.
const creek_slowness = 7

pub type Basin {
  pub readonly lake: Lake,
  pub readonly depth: Size = 0,
  pub readonly reaches: List<Size>,
  pub readonly rained: Size = 0,
  evaporated: Size = 0,
  pub readonly spilled: Size = 0,
} where reaches.size == reaches_per_lake
  // Every drop that has rained is in the lake, in a creek, in the air or over the brim.
  claim @rained == @depth + @reaches.sum() + @evaporated + @spilled
  claim @depth <= brim(@lake)

pub fn Basin.new(lake: Lake) -> Basin {
  claim result.lake == lake and result.rained == 0

  Basin { lake, reaches: List.filled(reaches_per_lake, 0) }
}

pub fn brim(lake: Lake) -> Size { lake.brim * microns_per_mm }

pub spec fn Basin.is_full(self) -> Bool { @depth == brim(@lake) }

pub spec fn Basin.is_nearly_full(self) -> Bool { brim(@lake) - @depth < microns_per_mm }

pub fn Basin.rain_on_lake(edit self, amount: Size) {
  claim @rained == old @rained + amount
  claim @depth == min(old @depth + amount, brim(@lake))

  kept = min(amount, brim(@lake) - @depth)
  @rained += amount
  @depth += kept
  @spilled += amount - kept
}

pub fn Basin.rain_on_creek(edit self, reach: Reach, amount: Size) {
  claim @rained == old @rained + amount and @depth == old @depth

  @rained += amount
  @reaches[reach] += amount
}

pub fn Basin.pass_hour(edit self, now: Hour) {
  claim @rained == old @rained and @evaporated >= old @evaporated and @spilled >= old @spilled
  claim if @spilled > old @spilled or (old self).is_full() { @is_nearly_full() }

  for reach in 0..reaches_per_lake {
    if @reaches[reach] > 0 { @run_downstream(reach) }
  }

  lost = min(@depth, evaporation(@depth, now))
  @depth -= lost
  @evaporated += lost
}

fn Basin.run_downstream(edit self, reach: Reach) {
  claim @rained == old @rained and @lake == old @lake
  claim @evaporated == old @evaporated and @spilled >= old @spilled

  moving = @reaches[reach].ceil_div(creek_slowness)
  @reaches[reach] -= moving
  if creeks.is_mouth(reach) {
    kept = min(moving, brim(@lake) - @depth)
    @depth += kept
    @spilled += moving - kept
  } else {
    @reaches[reach - 1] += moving
  }
}

// How far water of this depth falls in an hour.
fn evaporation(depth: Size, now: Hour) -> Size {
  usual = calendar.month_of(now).evaporation
  usual + usual * max(warm_depth - depth, 0) / (2 * warm_depth)
}

// The hour in which the lake next dries if no more rain falls, or `now` if it's going to stay dry.
// This is for the viewer. It knows the creeks and the seasons, which no bird does.
pub fn Basin.dries(self, now: Hour) -> Hour {
  var future = copy self, hour = now
  while future.depth < too_shallow {
    if future.reaches.sum() == 0 { return now }
    hour += 1
    future.pass_hour(hour)
  }

  while future.depth >= too_shallow {
    hour += 1
    future.pass_hour(hour)
  }

  hour
}
