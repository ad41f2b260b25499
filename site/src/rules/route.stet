// Where a pair flies next.
import ./atlas { Coast, Lake, Place }
import ./basin { microns_per_mm }
import ./calendar { Hour, hours_per_day }
import ./fat
import ./news { News }

// A pair that heads inland takes enough to live on while the shrimp hatch.
const provisions = 10 * hours_per_day * fat.upkeep

// `whim` is any number. It makes pairs differ in which lake they fancy.
pub data Traveler { place: Place, fat: Size, whim: Int }

// The most promising lake that the traveler has had news of, and can afford to come back from.
pub fn choose_lake(traveler: Traveler, news: [News], now: Hour) -> Lake? {
  claim if result is some(lake) {
    fat.fare(traveler.place, :lake(lake)) + fat.fare_to_sea(lake) <= traveler.fat
      and any item in news { item.lake == lake and item.has_reached(traveler.place, now) }
  }

  leads =
    news.filter(item => item.has_reached(traveler.place, now) and traveler.can_visit(item.lake))
  best = try leads.max_by(item => traveler.promise_of(item))
  best.lake
}

fn Traveler.can_visit(self, lake: Lake) -> Bool {
  fat.fare(@place, :lake(lake)) + fat.fare_to_sea(lake) + provisions <= @fat
}

// A millimeter of water is worth about three kilometers of flying.
fn Traveler.promise_of(self, item: News) -> Int {
  fancy = (@whim *% (Int(item.lake) * 2 + 37)).floor_mod(1000)
  3 * item.depth / microns_per_mm - atlas.km_between(@place, :lake(item.lake)) + fancy
}

// A pair goes back to its own coast if it can afford to, and otherwise to the nearest.
pub fn choose_coast(lake: Lake, home: Coast, fat_left: Size) -> Coast {
  proved require fat_left >= fat.fare_to_sea(lake)
  claim fat.fare(:lake(lake), :coast(result)) <= fat_left

  if fat.fare(:lake(lake), :coast(home)) <= fat_left { home } else { atlas.nearest_coast(lake) }
}
