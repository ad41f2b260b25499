// A lake as a place to live: its water, the shrimp that hatch in it, and the news of its floods.
import ./atlas { Lake }
import ./basin { Basin, microns_per_mm, too_shallow }
import ./calendar { Hour }
import ./news { News }
import ./storm { Storm }

// Each rise of this much sends out fresh news.
pub const newsworthy_rise = 160 * microns_per_mm

// A lake that's this deep sends news again as soon as its last has gone stale.
const newsworthy_depth = 800 * microns_per_mm

// The most that two birds can catch in an hour. Shrimp are measured by the milligrams of fat that
// they make.
pub const appetite = 330

// Between them, the birds can find one in this many of the shrimp in an hour.
const hiding_places = 150

// `low_water` is the lowest that the lake has been since its last newsworthy rise.
pub type Wetland {
  pub readonly basin: Basin,
  pub readonly shrimp: Size = 0,
  pub readonly news: List<News> = [],
  low_water: Size = 0,
}
  // There's only news of this lake, and only of water that has already rained into it.
  claim every item in @news { item.lake == @basin.lake and 0 < item.depth <= @basin.rained }
  // A lake that has risen by 16 cm has always sent its news.
  claim @low_water <= @basin.depth < @low_water + 160_000

pub fn Wetland.new(lake: Lake) -> Wetland { Wetland { basin: Basin(lake) } }

pub fn Wetland.pass_hour(edit self, now: Hour, storms: [Storm]) {
  claim @basin.lake == old @basin.lake and @basin.rained >= old @basin.rained
  claim @basin.rained == old @basin.rained or any storm in storms { storm.can_wet(@basin.lake) }

  // A rise of 16 cm sends news, and so do 80 cm of water after 24 days without any. News is kept
  // just as it was sent until it's 24 days old.
  spec kept = (old @news).filter(item => now - item.sent < 24 * 24)
  spec flood_mark = old @low_water + 160_000
  spec was_silent = every item in old @news { now - item.sent >= 24 * 24 }
  claim if @basin.depth >= flood_mark or (@basin.depth >= 800_000 and was_silent) {
    @news == kept + [News { lake: @basin.lake, sent: now, depth: @basin.depth }]
  } else {
    @news == kept
  }

  claim @low_water
    == if @basin.depth >= flood_mark { @basin.depth } else { min(old @low_water, @basin.depth) }

  // A deep lake is never forgotten.
  claim @basin.depth < 800_000 or not @news.is_empty()

  claim tells_the_truth(old self, self, now)

  // A lake that spills ends the hour less than a millimeter under its brim, in any season.
  claim @basin.spilled == old @basin.spilled or @basin.is_nearly_full()

  // No water comes from nowhere, to be taken for a flood.
  claim if storms.is_empty() {
    @basin.depth + @basin.reaches.sum() <= old (@basin.depth + @basin.reaches.sum())
  }

  for storm in storms {
    invariant @basin.spilled == old @basin.spilled or @basin.is_full()

    storm.rain_on(edit @basin)
  }

  @basin.pass_hour(now)

  @news.retain(item => now - item.sent < news.shelf_life)
  @low_water = min(@low_water, @basin.depth)
  has_risen = @basin.depth >= @low_water + newsworthy_rise
  if has_risen { @low_water = @basin.depth }
  if has_risen or (@basin.depth >= newsworthy_depth and @news.is_empty()) {
    @news.push(News { lake: @basin.lake, sent: now, depth: @basin.depth })
  }

  @shrimp = shrimp_after_an_hour(@shrimp, @shrimp_capacity())
}

// News is never backdated, made up or kept for ever. Each item sets out in an hour in which the
// lake rose or was at least 80 cm deep, and carries that hour and the lake's real depth.
pub spec fn tells_the_truth(before: Wetland, after: Wetland, now: Hour) -> Bool {
  every item in after.news {
    now - item.sent < 24 * 24
      and (before.news.has(item)
        or (item.sent == now
          and item.depth == after.basin.depth
          and (item.depth > before.basin.depth or item.depth >= 800_000)))
  }
}

// How many shrimp the lake could hold. Wider and deeper water holds more.
fn Wetland.shrimp_capacity(self) -> Size {
  max(@basin.depth - too_shallow, 0) * @basin.lake.radius / 12
}

// How full of shrimp the lake is. One that can hold none counts as empty.
pub fn Wetland.shrimp_percent(self) -> Int {
  if @shrimp_capacity() == 0 { 0 } else { min(100 * @shrimp / @shrimp_capacity(), 100) }
}

// A few eggs hatch from the salt in any flood, and then the shrimp double every two days until the
// lake is full of them. They die back as it shrinks.
fn shrimp_after_an_hour(shrimp: Size, capacity: Size) -> Size {
  if shrimp >= capacity { return shrimp - (shrimp - capacity).ceil_div(24) }
  shrimp + (capacity - shrimp) / 2500 + shrimp * (capacity - shrimp) / (capacity * 65)
}

// Shares out an hour's catch, and returns the ration for each two birds.
pub fn Wetland.feed(edit self, birds: Size) -> Size {
  claim result <= appetite

  // The birds never eat more than the lake loses.
  claim result * birds <= 2 * (old @shrimp - @shrimp)
  claim result * max(birds, 2) * 149 <= 2 * @shrimp

  // And they only go short of their 330 mg when the shrimp that they can find won't stretch to it.
  claim result == 330 or (result + 1) * max(birds, 2) > 2 * (old @shrimp / 150)
  claim identical(self, Wetland { ..old self, shrimp: @shrimp })

  ration = min(appetite, 2 * (@shrimp / hiding_places) / max(birds, 2))
  @shrimp -= (ration * birds).ceil_div(2)
  ration
}
