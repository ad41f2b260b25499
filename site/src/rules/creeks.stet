// The courses of the creeks, which carry rain to a lake from far across the desert.
import shading { noise, vec2 }
import ./atlas { Lake, Spot }

// A creek is cut into reaches of equal length. Reach 0 is at its mouth.
pub const reaches_per_creek = 12
pub const creeks_per_lake = 3
pub const reaches_per_lake = reaches_per_creek * creeks_per_lake

pub type Reach = Int where 0 <= it < reaches_per_lake

table sources(lake: Lake) -> [(Int, Int); creeks_per_lake] {
  :kati_thanda => [(2950, 1020), (2560, 1150), (3500, 2020)]
  :wilkinkarra => [(1440, 640), (1850, 620), (1190, 1010)]
  :ballard     => [(400, 1800), (1190, 2290), (560, 2400)]
  :kumpupintil => [(480, 1400), (1400, 1420), (640, 1730)]
  :amadeus     => [(2290, 1260), (1520, 1560), (1980, 1130)]
  :frome       => [(3740, 2200), (3560, 2700), (2980, 2760)]
  :yamma_yamma => [(3280, 1000), (3700, 1420), (3760, 1880)]
  :carnegie    => [(1010, 1780), (1740, 1770), (1500, 2240)]
  :gairdner    => [(1680, 2130), (2450, 2300), (2190, 1760)]
  :woods       => [(2090, 480), (2700, 1000), (2350, 560)]
}

// A point on a creek, where `along` goes from 0.0 at the middle of the lake to 1.0 at the source.
pub fn course(lake: Lake, creek: Int, along: F32) -> shading.Vec2 {
  (source_x, source_y) = sources(lake)[creek]
  middle = vec2(F32(lake.x), F32(lake.y))
  upstream = vec2(F32(source_x), F32(source_y)) - middle
  (km, seed) = (along * upstream.length(), F32(Int(lake) * creeks_per_lake + creek) * 7.3)
  meander = (noise(vec2(km / 170, seed)) - 0.5) * 130 + (noise(vec2(km / 38, seed)) - 0.5) * 38
  middle + upstream * along + upstream.normalize_or_zero().perpendicular() * meander
}

// The middle of each of a lake's reaches.
const reach_spots: List<List<Spot>> = Lake.all.map(
  lake => List.filled_by(reaches_per_lake, reach => {
    along = (F32(reach % reaches_per_creek) + 0.5) / reaches_per_creek
    at = course(lake, reach / reaches_per_creek, along)
    Spot { x: at.x.to_int_clamped(), y: at.y.to_int_clamped() }
  })
)

pub fn spot_of(lake: Lake, reach: Reach) -> Spot { reach_spots[Int(lake)][reach] }

pub fn is_mouth(reach: Reach) -> Bool { reach % reaches_per_creek == 0 }

test "every creek ends inside its lake" (lake: Lake, reach: Reach) {
  if is_mouth(reach) { expect spot_of(lake, reach).km_to(lake.spot()) < lake.radius }
}
