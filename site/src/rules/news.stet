// News of a flood, which is all that a bird knows of any lake but the one where it stands. Nobody
// knows how real stilts sense distant rain. Here it spreads from the lake in a widening ring.
import ./atlas { Lake, Place }
import ./calendar { Hour, hours_per_day }

pub const km_per_hour = 24

// After this long, a bird no longer thinks that the news is worth a flight.
pub const shelf_life = 24 * hours_per_day

// `depth` is how deep the lake was when the news set out. It may have dried since.
pub data News { lake: Lake, sent: Hour, depth: Size }

pub fn News.has_reached(self, place: Place, now: Hour) -> Bool {
  claim if result {
    @sent < now and (now - @sent) * 24 >= atlas.km_between(:lake(@lake), place)
  }

  (now - @sent) * km_per_hour > atlas.km_between(:lake(@lake), place)
}

test "news from Frome takes 26 hours to cross the 610 km to the Coorong" {
  news = News { lake: :frome, sent: 100, depth: 1 }
  expect not news.has_reached(:coast(:coorong), 125)
  expect news.has_reached(:coast(:coorong), 126)
}
