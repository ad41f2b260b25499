// How a banded stilt looks: white, with black wings, a chestnut band and long pink legs. Each shape
// is about 1.0 long. The colors are premultiplied.
import shading { Rgb, Rgba, Vec2, abs, cos, mix, sin, smoothstep, srgb, transparent, vec2 }
import ./paint { cover, distance_to_line, outside_ellipse }

const feathers = srgb(0xffffff)
const belly = srgb(0xc9d0de)
const black_wing = srgb(0x15131c)
const young_wing = srgb(0x6d625e)
const chestnut = srgb(0x8f3b18)
const pink = srgb(0xf07f86)
const down = srgb(0xfff6e2)

// `pixel` is the size of a pixel in the shape's units. A young bird has no band, and browner wings.
pub data Look { pixel: F32, is_young: Bool }

fn Look.layer(self, under: Rgba, color: Rgb, outside: F32) -> Rgba {
  under.mix(color.opaque(), cover(outside, @pixel))
}

// A line that's thinner than a pixel is drawn fainter, or a distant flock would be all legs.
fn Look.line(self, under: Rgba, color: Rgb, distance: F32, half_width: F32) -> Rgba {
  under.mix(color.opaque(), cover(distance - half_width, @pixel) * min(half_width * 3 / @pixel, 1))
}

fn Look.wing(self) -> Rgb {
  if @is_young { young_wing } else { black_wing }
}

// Seen from the side, facing right, with y running up from its feet. `stoop` goes from 0.0 to 1.0
// as it reaches for a shrimp, and `stride` swings its legs.
pub fn Look.standing(self, at: Vec2, stoop: F32, stride: F32) -> Rgba {
  hip = vec2(-0.02, 0.5)
  knee = vec2(-0.05 + stride * 0.05, 0.26)
  legs = min(
    distance_to_line(at, hip, vec2(-stride * 0.1, 0)),
    min(distance_to_line(at, hip, knee), distance_to_line(at, knee, vec2(stride * 0.13, 0))),
  )
  tipped = (at - hip).rotate(shading.direction(stoop * 0.45))
  @sitting(tipped + vec2(0, 0.06), stoop, @line(transparent, pink, legs, 0.014))
}

// The same without its legs, and with y running up from its belly.
pub fn Look.sitting(self, at: Vec2, stoop: F32, under: Rgba) -> Rgba {
  head = vec2(0.28, 0.45).mix(vec2(0.5, 0.12), stoop)
  bill_tip = head + vec2(0.27, -0.05).mix(vec2(0.2, -0.19), stoop)
  body = outside_ellipse(at - vec2(0, 0.13), vec2(0.29, 0.145))
  neck = min(distance_to_line(at, vec2(0.19, 0.17), head) - 0.048, (at - head).length() - 0.072)
  band = max(body, abs(at.x - 0.17 - (at.y - 0.13) * 0.25) - 0.04)
  wing = outside_ellipse((at - vec2(-0.11, 0.18)).rotate(vec2(0.99, -0.1)), vec2(0.27, 0.078))

  var color = @line(under, black_wing, distance_to_line(at, head, bill_tip), 0.011)
  color = @layer(color, belly.mix(feathers, smoothstep(-0.02, 0.1, at.y)), min(body, neck))
  if not @is_young { color = @layer(color, chestnut, band) }
  color = @layer(color, @wing(), wing + @pixel * 0.15)
  @line(color, black_wing, (at - head - vec2(0.018, 0.012)).length(), 0.012)
}

// A ball of down on two legs, seen from the side.
pub fn Look.chick(self, at: Vec2, stride: F32) -> Rgba {
  legs = distance_to_line(vec2(abs(at.x), at.y), vec2(0.03, 0.3), vec2(0.1 + stride * 0.07, 0))
  head = vec2(0.24, 0.74)
  fluff = min(outside_ellipse(at - vec2(0, 0.48), vec2(0.3, 0.22)), (at - head).length() - 0.15)
  var color = @line(transparent, young_wing, legs, 0.02)
  color = @line(color, black_wing, distance_to_line(at, head, head + vec2(0.28, -0.05)), 0.018)
  color = @layer(color, belly.mix(down, smoothstep(0.25, 0.5, at.y)), fluff)
  @line(color, black_wing, (at - head - vec2(0.05, 0.03)).length(), 0.026)
}

// Seen from above, flying along x. `beat` is the angle that its wings have reached in their cycle.
pub fn Look.flying(self, point: Vec2, beat: F32) -> Rgba {
  at = vec2(point.x, abs(point.y))
  span = 0.5 + 0.17 * cos(beat)
  out = at.y / span
  sweep = 0.07 + out * 0.22 - out * out * (0.36 + 0.1 * sin(beat))
  chord = mix(0.115, 0, out * out)
  wing = max(abs(at.x - sweep) - chord, at.y - span)
  trailing_edge = max(abs(at.x - sweep + chord) - 0.028, at.y - span * 0.55)
  body = min(
    outside_ellipse(at, vec2(0.29, 0.078)),
    distance_to_line(at, vec2(0, 0), vec2(0.33, 0)) - 0.046,
  )

  var color =
    @line(transparent, pink, distance_to_line(at, vec2(-0.2, 0), vec2(-0.62, 0.012)), 0.013)
  color = @line(color, black_wing, distance_to_line(at, vec2(0.3, 0), vec2(0.58, 0)), 0.009)
  color =
    @layer(@layer(color, @wing(), wing - @pixel * 0.1), feathers, trailing_edge + @pixel * 0.2)
  @layer(color, feathers, body)
}
