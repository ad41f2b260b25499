// The shape of each salt pan, which the water, the birds and their nests all follow.
import shading { Vec2, direction, sin, vec2 }
import ../rules/atlas { Lake }
import ../rules/basin
import ../rules/world { World }

// A place in a pan is given by its angle and its level, which goes from 0.0 at the deepest point to
// 1.0 at the rim. `waterline` is such a level, and `shrimp` goes from 0.0 to 1.0.
pub data Pan {
  center: Vec2,
  radius: F32,
  tilt: F32,
  seed: F32,
  waterline: F32 = 0,
  shrimp: F32 = 0,
}

// The direction of a pan's long axis, in radians clockwise from east.
table tilt(lake: Lake) -> F32 {
  :kati_thanda or :frome    => 1.45
  :amadeus or :ballard      => 0.3
  :wilkinkarra or :carnegie => -0.3
  :gairdner or :kumpupintil => 0.1
  :woods or :yamma_yamma    => -0.9
}

pub fn Pan.dry(lake: Lake) -> Pan {
  center = vec2(F32(lake.x), F32(lake.y))
  Pan { center, radius: F32(lake.radius), tilt: tilt(lake), seed: F32(Int(lake)) * 2.7 }
}

pub fn pans_of(world: World) -> List<Pan> {
  world.wetlands.map(wetland => {
    lake = wetland.basin.lake
    Pan {
      ..Pan.dry(lake),
      waterline: (F32(wetland.basin.depth) / F32(basin.brim(lake))).pow(0.38),
      shrimp: F32(wetland.shrimp_percent()) / 100,
    }
  })
}

// The distance from the center to the rim.
pub fn Pan.rim(self, angle: F32) -> F32 {
  lobes = sin(angle * 3 + @seed) * 0.1 + sin(angle * 5 + @seed * 3) * 0.05
  @radius * (1 + shading.cos((angle - @tilt) * 2) * 0.21 + lobes)
}

pub fn Pan.point(self, angle: F32, level: F32) -> Vec2 {
  @center + direction(angle) * (@rim(angle) * level)
}

pub fn Pan.level_of(self, at: Vec2) -> F32 {
  offset = at - @center
  offset.length() / @rim(offset.y.atan2(offset.x + 0.001))
}

// A point on one of the old beach ridges that lie around the pan, where 0 is the innermost.
pub fn Pan.on_ridge(self, angle: F32, ridge: Int) -> Vec2 {
  @center + direction(angle) * (@rim(angle) + 20 + F32(ridge) * 25)
}

test "a point's level is the one that it was placed at" (lake: Lake, turn: u8) {
  pan = Pan.dry(lake)
  expect pan.level_of(pan.point(F32(turn) / 40, 0.6)).is_near(0.6, 0.001)
}

test "the outermost rings of two lakes never cross" (lake: Lake, other: Lake, turn: u8) {
  if lake == other { return }
  (nest, pan) = (Pan.dry(lake).on_ridge(F32(turn) / 40, 4), Pan.dry(other))
  way = nest - pan.center
  expect way.length() > (pan.on_ridge(way.y.atan2(way.x), 4) - pan.center).length()
}
