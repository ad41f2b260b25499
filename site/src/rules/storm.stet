// A storm, which builds while it's held and rains itself out once it's let go.
import ./atlas { Lake, Spot }
import ./basin { Basin }
import ./creeks

pub const radius = 190

// A percentage of the heaviest rain.
pub type Strength = Int where 0 <= it <= 100

// How many microns a lake gains in an hour from the heaviest rain, on itself or on one reach.
const rain_on_lake = 8_000
const rain_on_reach = 700

pub data Storm { id: Int, at: Spot, strength: Strength = 0, is_held: Bool = true }

pub fn Storm.pass_hour(edit self) {
  if @is_held {
    @strength = min(@strength + 12, 100)
  } else {
    @strength = max(@strength - 2, 0)

    // The monsoon's wind blows from the northwest.
    @at = Spot { x: @at.x + 2, y: @at.y + 1 }
  }
}

pub fn Storm.is_over(self) -> Bool { not @is_held and @strength == 0 }

pub fn Storm.rain_on(self, edit basin: Basin) {
  claim basin.lake == old basin.lake and basin.rained >= old basin.rained
  claim basin.rained == old basin.rained or @can_wet(basin.lake)
  claim basin.depth >= old basin.depth and (basin.spilled == old basin.spilled or basin.is_full())

  lake = basin.lake
  basin.rain_on_lake(@share_of(rain_on_lake, lake.spot(), lake.radius))
  for reach in 0..creeks.reaches_per_lake {
    basin.rain_on_creek(reach, @share_of(rain_on_reach, creeks.spot_of(lake, reach), 0))
  }
}

// Whether it's raining within 190 km of a lake's rim, or of one of its creeks.
pub spec fn Storm.can_wet(self, lake: Lake) -> Bool {
  @strength > 0
    and (@at.km_to(lake.spot()) < 190 + lake.radius
      or any reach: creeks.Reach { @at.km_to(creeks.spot_of(lake, reach)) < 190 })
}

// The rain is heaviest in the middle half of a storm, and thins out to nothing at its edge.
fn Storm.share_of(self, heaviest: Size, target: Spot, target_radius: Size) -> Size {
  range = radius + target_radius
  nearness = (2 * (range - @at.km_to(target))).clamp(0, range)
  heaviest * @strength * nearness / (100 * range)
}

test "a storm rains on the lake that it's over, and not on a far one" {
  var near = Basin(:amadeus), far = Basin(:ballard)
  storm = Storm { id: 0, at: near.lake.spot(), strength: 50 }
  storm.rain_on(edit near)
  storm.rain_on(edit far)
  expect near.depth == 4000 and far.rained == 0
}

test "a storm far up a creek wets the creek and not the lake" {
  var basin = Basin(:kati_thanda)
  Storm { id: 0, at: creeks.spot_of(:kati_thanda, 11), strength: 100 }.rain_on(edit basin)
  expect basin.depth == 0 and basin.reaches[11] == 700 and basin.reaches[0] == 0
}

test "a storm that's let go is over in about two days" {
  var storm = Storm { id: 0, at: Spot { x: 0, y: 0 }, strength: 100, is_held: false }
  for _ in 0..49 { storm.pass_hour() }
  expect not storm.is_over()
  storm.pass_hour()
  expect storm.is_over()
}
