// Where on the map each bird wants to be. The rules only say which lake or coast it's at.
import math { tau }
import shading { Vec2, direction, mix, noise, round, sqrt, vec2 }
import ../rules/activity { Nest, Site }
import ../rules/atlas { Coast, Lake, Place }
import ../rules/colony { ridges }
import ./instant { Instant }
import ./paint { chance }
import ./pan { Pan }

// The way out to sea, in radians clockwise from east.
table seaward(coast: Coast) -> F32 {
  :coorong           => 2.7
  :port_phillip      => 1.6
  :esperance         => 1.6
  :peel_inlet        => 3.1
  :shark_bay         => 2.9
  :eighty_mile_beach => -2.1
}

// A slow wander from -1.0 to 1.0, which is different for each bird and each axis.
fn wander(bird: Int, axis: Int, now: Instant) -> F32 {
  noise(vec2(now.hours_since(0) / 190 + chance(bird, axis) * 50, F32(bird % 997 * 2 + axis))) * 2
    - 1
}

// The spot off this coast that a pair never strays far from.
pub fn roost(coast: Coast, pair: Int) -> Vec2 {
  along = (chance(pair, 10) * 2 - 1) * 240
  out = 30 + chance(pair, 12) * 160 * (1 - along.abs() / 400)
  vec2(F32(coast.x), F32(coast.y)) + vec2(out, along).rotate(direction(seaward(coast)))
}

// Birds are numbered so that pair n has birds 2n and 2n + 1, and mates keep near each other.
pub fn on_coast(coast: Coast, bird: Int, now: Instant) -> Vec2 {
  stroll = vec2(wander(bird, 1, now) * 9, wander(bird, 0, now) * 22)
  roost(coast, bird / 2) + stroll.rotate(direction(seaward(coast)))
}

pub fn wading(pan: Pan, bird: Int, now: Instant) -> Vec2 {
  pair = bird / 2
  level = sqrt(chance(pair, 13)) * 0.75 + 0.08 + wander(bird, 1, now) * 0.08
  pan.point(chance(pair, 14) * tau + wander(bird, 0, now) * 0.22, level * max(pan.waterline, 0.3))
}

pub fn landing(place: Place, pans: [Pan], bird: Int, now: Instant) -> Vec2 {
  match place {
    :coast(coast) => on_coast(coast, bird, now)
    :lake(lake) => wading(pans[Int(lake)], bird, now)
  }
}

// Each nest is 23 places on from the last, so that even a small colony makes a ring. No shore's
// room is a multiple of 23, so no two nests share a place.
pub fn nest_angle(lake: Lake, place: Size) -> F32 {
  F32(place * 23 % lake.room) / F32(lake.room) * tau
}

pub fn nest_site(lake: Lake, site: Site) -> Vec2 {
  nest = site.place + site.colony * 100
  untidiness = (vec2(chance(nest, 16), chance(nest, 17)) - 0.5) * 5
  Pan.dry(lake).on_ridge(nest_angle(lake, site.place), site.colony % ridges) + untidiness
}

// The way along a site's ring, from halfway to the place before it to halfway to the one after.
pub fn along_ring(lake: Lake, site: Site) -> Vec2 {
  (pan, angle, half) = (Pan.dry(lake), nest_angle(lake, site.place), tau / F32(2 * lake.room))
  pan.on_ridge(angle + half, site.colony % ridges)
    - pan.on_ridge(angle - half, site.colony % ridges)
}

// Families gather into a few creches in the shallows, and follow the water as it shrinks.
pub fn in_creche(pan: Pan, nest: Nest, bird: Int, now: Instant) -> Vec2 {
  angle = nest_angle(nest.lake, nest.site.place)
  creche = round(angle / tau * 6) / 6 * tau
  level = 0.66 + (chance(bird / 2, 15) - 0.5) * 0.44 + wander(bird, 1, now) * 0.1
  pan.point(mix(angle, creche, 0.2) + wander(bird, 0, now) * 0.14, level * pan.waterline)
}

test "no two nests of a colony are in one place" (lake: Lake) {
  angles = List.filled_by(lake.room, place => nest_angle(lake, place).bits())
  expect Set.of(angles).size == lake.room
}
