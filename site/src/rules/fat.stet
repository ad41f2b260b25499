// A pair's fat, in milligrams. Other modules can only change a Reserve through these methods, so
// nothing is spent without being counted.
import ./atlas { Lake, Place }

pub const mg_per_gram = 1000
pub const most_fat = 160 * mg_per_gram
pub const mg_per_egg = 12 * mg_per_gram
pub const mg_per_km = 25

// What a pair burns in each hour that it spends on the ground.
pub const upkeep = 50

pub type Reserve {
  pub readonly left: Size = 0,
  pub readonly eaten: Size = 0,
  pub readonly on_flights: Size = 0,
  pub readonly on_eggs: Size = 0,
  pub readonly on_living: Size = 0,
}
  // Every milligram that was eaten is either still there, or was spent on one of three things.
  claim @eaten == @left + @on_flights + @on_eggs + @on_living
  claim @left <= most_fat

pub fn Reserve.of(amount: Size) -> Reserve {
  require amount <= most_fat

  Reserve { left: amount, eaten: amount }
}

// Eats as much of the meal as there's room for.
pub fn Reserve.eat(edit self, meal: Size) {
  claim @left == min(old @left + meal, most_fat)

  stored = min(meal, most_fat - @left)
  @left += stored
  @eaten += stored
}

pub fn Reserve.pay_upkeep(edit self) {
  proved require @left >= upkeep

  @left -= upkeep
  @on_living += upkeep
}

pub fn Reserve.pay_for_flight(edit self, from: Place, to: Place) {
  proved require @left >= fare(from, to)

  @left -= fare(from, to)
  @on_flights += fare(from, to)
}

pub fn Reserve.pay_for_eggs(edit self, eggs: Size) {
  proved require @left >= eggs * mg_per_egg

  @left -= eggs * mg_per_egg
  @on_eggs += eggs * mg_per_egg
}

// The fat that a flight burns.
pub fn fare(from: Place, to: Place) -> Size {
  claim result == atlas.km_between(from, to) * 25

  atlas.km_between(from, to) * mg_per_km
}

// The least fat that gets a pair from this lake to the sea.
pub fn fare_to_sea(lake: Lake) -> Size { fare(:lake(lake), :coast(atlas.nearest_coast(lake))) }

test "a reserve counts each kind of spending" {
  var reserve = Reserve.of(100_000)
  reserve.pay_for_flight(:coast(:coorong), :lake(:frome))  // This is 610 km.
  reserve.pay_for_eggs(3)
  reserve.pay_upkeep()
  expect (reserve.on_flights, reserve.on_eggs, reserve.on_living) == (15_250, 36_000, 50)
  expect reserve.left == 48_700
}
