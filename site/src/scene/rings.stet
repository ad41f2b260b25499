// The rings of nests. One that's in use has eggs in it, one that raised its young turns gold, and
// one that was given up turns black, with footprints that lead away.
import gpu
import graphics as g
import shading { Quad, Rgba, Vec2, direction, fract, saturate, sin, smoothstep, srgb, vec2 }
import ../rules/activity { Site }
import ../rules/colony { Colony, Scrape, Shore }
import ../rules/judgment { incubation }
import ./haunts
import ./instant { Instant }
import ./paint { Lens, cover, distance_to_line, outside_ellipse }
import ./threads { gold, ink }

const sand = srgb(0xf6e7cb)
const hollow = srgb(0x7d4d2c)
const bare_earth = srgb(0xa4552a)
const eggshell = srgb(0xf4fbf6)

type Kind = in_use | raised | abandoned

// `eggs` are those that have yet to hatch, and `age` is the hours since it became this kind.
// `to_next` is the way along its ring to the next place.
data Mark { kind: Kind, at: Vec2, outward: Vec2, to_next: Vec2, eggs: Int = 0, age: F32 }

fn Mark.of(colony: Colony, place: Size, scrape: Scrape, now: Instant) -> Mark {
  site = Site { colony: colony.number, place }
  at = haunts.nest_site(colony.lake, site)
  outward = direction(haunts.nest_angle(colony.lake, place))
  to_next = haunts.along_ring(colony.lake, site)
  mark = Mark { kind: :in_use, at, outward, to_next, age: now.hours_since(scrape.laid) }
  match scrape.fate {
    :in_use => Mark { ..mark, eggs: if mark.age < incubation { scrape.eggs } else { 0 } }
    :raised(hour) => Mark { ..mark, kind: :raised, age: now.hours_since(hour) }
    :abandoned(hour, _) => Mark { ..mark, kind: :abandoned, age: now.hours_since(hour) }
  }
}

pub fn draw(edit pass: g.RenderPass, shores: [Shore], now: Instant, lens: Lens) {
  var marks = List<Mark>()
  for shore in shores {
    for colony in shore.colonies {
      for place, scrape in colony.scrapes { marks.push(Mark.of(colony, place, scrape, now)) }
    }
  }

  if marks.is_empty() { return }

  // From far away the nests grow no wider, or their rings would merge. They're drawn out along each
  // ring instead, until it's a line that the eye can follow.
  radius = min(5 * lens.point.pow(0.28), 6)
  farness = smoothstep(1.5, 3, lens.point)
  stretch = farness * 0.45 / radius
  buffer = gpu.Buffer.of(marks)

  // Bare earth keeps the gold threads from filling the gaps between those lines.
  pass.draw_quads(
    buffer,
    :alpha,
    mark => Quad.square(mark.at, 32),
    (pixel, mark) => {
      bare_earth.with_alpha(mark.earth_at(pixel.position_2d() - mark.at, lens.pixel) * farness)
    },
  )

  pass.draw_quads(
    buffer,
    :premultiplied,
    mark => mark.quad(radius),
    (pixel, mark) => {
      mark.color_at((pixel.position_2d() - mark.at) / radius, lens.pixel / radius, stretch)
    },
  )
}

// `at` is measured from the nest's center, in kilometers.
fn Mark.earth_at(self, at: Vec2, pixel: F32) -> F32 {
  cover(distance_to_line(at, @to_next * -0.3, @to_next * 0.3) - 14, pixel)
}

// The footprints are measured in the nest's radii, and blow away in two months.
const trail_length: F32 = 13
const trail_hours: F32 = 1400

fn Mark.quad(self, radius: F32) -> Quad {
  has_trail = @kind is :abandoned and @age < trail_hours
  reach = if has_trail { trail_length } else { 0.01 }
  Quad.stroke(@at, @at + @outward * (radius * reach), radius * 4)
}

// `at` is measured from the nest's center, in its radii. It reaches `stretch` times `to_next` each
// way.
fn Mark.color_at(self, at: Vec2, pixel: F32, stretch: F32) -> Rgba {
  // From far away a nest is a plain dot, since its details would only muddy its color. From close
  // by it's a rough scrape with a rim of grit.
  detail = smoothstep(0.6, 0.2, pixel)
  grit = (shading.noise(at * 3.2 + @at) - 0.5) * detail
  reach = @to_next * stretch
  distance = distance_to_line(at, -reach, reach) / smoothstep(-4, 14, @age) + grit * 0.42
  disk = cover(distance - 1, pixel)
  match @kind {
    :in_use => {
      // An empty hollow is kept pale, or it could be taken for a nest that was given up.
      depth = cover(distance - 0.8, pixel) * detail * (if @eggs > 0 { 1 } else { 0.45 })
      sand.mix(hollow, depth).mix(eggshell, @eggs_at(at, pixel)).opaque() * disk
    }
    :raised => {
      glow = smoothstep(3, 0.5, distance) * smoothstep(160, 0, @age) * 0.6
      rim = hollow.mix(ink, 0.5).opaque() * (cover(distance - 1.2, pixel) * 0.6 * detail)
      broken_shells = smoothstep(0.1, 0.2, grit) * smoothstep(0.9, 0.6, distance)
      rim.mix(gold.mix(eggshell, broken_shells).opaque(), max(disk, glow))
    }
    :abandoned => ink.mix(hollow, cover(distance - 0.55, pixel) * 0.55 * detail).opaque()
      * max(disk, @footprints_at(at, pixel))
  }
}

fn Mark.eggs_at(self, at: Vec2, pixel: F32) -> F32 {
  var nearest: F32 = 9
  for egg in 0..4 {
    if egg < @eggs {
      nearest =
        min(nearest, outside_ellipse(at - direction(F32(egg) * 1.6) * 0.33, vec2(0.27, 0.21)))
    }
  }

  cover(nearest, pixel)
}

fn Mark.footprints_at(self, at: Vec2, pixel: F32) -> F32 {
  along = at.dot(@outward)
  across = at.cross(@outward) + sin(along * 0.6 + @at.x) * min(along * 0.12, 1)
  print = vec2(
    (fract(along * 1.3) - 0.5) / 1.3,
    across + if fract(along * 0.65) < 0.5 { 0.18 } else { -0.18 },
  )
  walked = smoothstep(1, 0.7, along / (trail_length * saturate(@age / 70 + 0.01)))
  cover(print.length() - 0.2, pixel) * shading.step(1, along) * walked
    * smoothstep(trail_hours, 200, @age) * 0.75
}
