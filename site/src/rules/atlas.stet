// The places of the continent. It's loosely Australia, with its lakes enlarged and moved apart so
// that they can be seen from far above.

// A point on the map, in kilometers east and south of its top left corner.
pub data Spot { x: Int, y: Int }

pub fn Spot.km_to(self, other: Spot) -> Size {
  // Every fare and every flight's time rests on this being the straight line, rounded down.
  spec squared = (other.x - @x) * (other.x - @x) + (other.y - @y) * (other.y - @y)
  claim result * result <= squared < (result + 1) * (result + 1)

  (east, south) = (other.x - @x, other.y - @y)
  (east * east + south * south).isqrt()
}

// `radius` is in kilometers, `brim` is the greatest depth in millimeters, and `room` is how many
// nests the shore can take.
pub table Lake | title: Str    | x: Int | y: Int | radius: Int | brim: Int | room: Int {
  kati_thanda  | "Kati Thanda" | 2570   | 1800   | 205         | 1500      | 96
  wilkinkarra  | "Wilkinkarra" | 1590   | 1080   | 160         | 1350      | 76
  ballard      | "Ballard"     | 780    | 2070   | 150         | 1300      | 72
  kumpupintil  | "Kumpupintil" | 960    | 1440   | 135         | 1250      | 64
  amadeus      | "Amadeus"     | 1940   | 1530   | 130         | 1200      | 60
  frome        | "Frome"       | 3030   | 2330   | 130         | 1250      | 60
  yamma_yamma  | "Yamma Yamma" | 3200   | 1560   | 125         | 1200      | 58
  carnegie     | "Carnegie"    | 1390   | 1880   | 120         | 1150      | 56
  gairdner     | "Gairdner"    | 2040   | 2090   | 110         | 1100      | 52
  woods        | "Woods"       | 2290   | 950    | 110         | 1100      | 52
}

// The shores where stilts wait out the dry years.
pub table Coast     | title: Str          | x: Int | y: Int {
  coorong           | "the Coorong"       | 2745   | 2870
  port_phillip      | "Port Phillip"      | 3270   | 3120
  esperance         | "Esperance"         | 990    | 2630
  peel_inlet        | "Peel Inlet"        | 365    | 2440
  shark_bay         | "Shark Bay"         | 185    | 1700
  eighty_mile_beach | "Eighty Mile Beach" | 860    | 1070
}

pub type Place = coast(Coast) | lake(Lake)

pub fn Lake.spot(self) -> Spot { Spot { x: @x, y: @y } }

pub fn Coast.spot(self) -> Spot { Spot { x: @x, y: @y } }

pub fn Place.spot(self) -> Spot {
  match self {
    :coast(coast) => coast.spot()
    :lake(lake) => lake.spot()
  }
}

pub fn Place.title(self) -> Str {
  match self {
    :coast(coast) => coast.title
    :lake(lake) => lake.title
  }
}

pub fn km_between(from: Place, to: Place) -> Size { from.spot().km_to(to.spot()) }

pub table nearest_coast(lake: Lake) -> Coast {
  :kati_thanda or :frome or :yamma_yamma or :gairdner => :coorong
  :ballard  => :peel_inlet
  :carnegie => :esperance
  :wilkinkarra or :kumpupintil or :amadeus or :woods => :eighty_mile_beach
}

test "no coast is nearer to a lake than its nearest" (lake: Lake, coast: Coast) {
  expect lake.spot().km_to(nearest_coast(lake).spot()) <= lake.spot().km_to(coast.spot())
}

expect Spot { x: 10, y: 20 }.km_to(Spot { x: 40, y: -20 }) == 50
expect km_between(:lake(:frome), :lake(:kati_thanda)) == 701
