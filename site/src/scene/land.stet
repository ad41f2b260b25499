// The desert. Its broad features are painted once, and its grain is added in each frame so that it
// stays sharp when the camera comes close.
import gpu
import graphics as g
import shading { Rgb, Rgba, Vec2, abs, noise, saturate, sin, smoothstep, srgb, vec2 }
import ./outline
import ./paint { Lens, rough }

// The part of the map that's painted, in kilometers.
pub const corner = vec2(-400, -300)
pub const extent = vec2(5000, 4400)

const rust = srgb(0xad5229)
const ocher = srgb(0xca8040)
const straw = srgb(0xe2b374)
const chalk = srgb(0xf3e2c4)
const umber = srgb(0x6e3324)
const scrub = srgb(0x8f8a48)

// The channels of `shape` are the distance inland in hundreds of kilometers, how sandy the ground
// is, and how far its dunes bend.
pub data Land { colors: g.Texture, shape: g.Texture }

pub fn Land.new() -> Land {
  // Measuring to every edge of the coast is slow, so that's done coarsely and then roughened.
  coast = gpu.Buffer.of(outline.edges())
  smooth = painted(300, at => shading.rgba(outline.km_inland(at, coast.items()) / 100, 0, 0, 1))
  shape = painted(1000, at => shape_at(at, smooth.sample(uv_of(at)).r * 100))
  colors = painted(1250, at => color_at(at, shape.sample(uv_of(at)).r * 100).opaque())
  Land { colors, shape }
}

pub fn uv_of(at: Vec2) -> Vec2 { (at - corner) / extent }

inline fn painted(size: g.Extent, color: pure fn(Vec2) -> Rgba) -> g.Texture {
  texture = g.create_writable_texture(size, size)
  texture.fill((x, y) => color(corner + (vec2(F32(x), F32(y)) + 0.5) / F32(size) * extent))
  texture
}

fn shape_at(at: Vec2, km_inland: F32) -> Rgba {
  ragged = km_inland + (rough(at / 90) - 0.5) * 62
  sandiness = smoothstep(0.62, 0.42, hilliness(at)) * smoothstep(60, 320, km_inland)
  shading.rgba(ragged / 100, sandiness, noise(at / 420) + noise(at / 110) * 0.16, 1)
}

fn hilliness(at: Vec2) -> F32 {
  noise(at / 520 + vec2(3.1, 8.4)) * 0.75 + noise(at / 190) * 0.25
}

// The ranges are long folds with sharp crests.
fn ridge_height(at: Vec2) -> F32 { 1 - abs(rough(at / vec2(170, 95)) * 2 - 1) }

fn color_at(at: Vec2, km_inland: F32) -> Rgb {
  swirled = at + vec2(rough(at / 380), rough(at / 380 + 40)) * 420
  tone = rough(swirled / vec2(760, 460))
  var color = rust.mix(ocher, smoothstep(0.18, 0.47, tone)).mix(straw, smoothstep(0.47, 0.72, tone))

  // Small claypans gather in the palest country.
  claypans = smoothstep(0.7, 0.76, rough(swirled / vec2(46, 30)) + (tone - 0.56) * 0.55)
  color = color.mix(chalk, claypans * 0.7 * smoothstep(80, 240, km_inland))

  // The east and the north get enough rain for scrub to grow.
  damp_km = 70 + 260 * smoothstep(2900, 4000, at.x) + 150 * smoothstep(900, 200, at.y)
  color = color.mix(scrub, 0.72 * smoothstep(damp_km, 0, km_inland + (rough(at / 120) - 0.5) * 220))

  hills = smoothstep(0.48, 0.72, hilliness(at))
  height = ridge_height(at)
  sunward = (height - ridge_height(at - vec2(3, 4))) * (0.35 + hills * 2.6)
  color.mix(umber, hills * height.powi(4) * 0.55) * (1 + sunward)
}

// The ground's color under its dunes and grit.
pub fn grained(color: Rgb, shape: Rgba, at: Vec2, lens: Lens) -> Rgb {
  wobble = noise(at / vec2(70, 16))
  phase = (at.y + at.x * 0.32 + shape.b * 190) / 2.3 + wobble * 4.5
  dunes = sin(phase + 0.6 * sin(phase)) * shape.g * (0.3 + wobble) * smoothstep(9, 3, lens.pixel)
  grit = (noise(at / 5) - 0.5) * 0.12 + (noise(at * 0.9) - 0.5) * 0.16 * saturate(2 - lens.pixel)
  beach = smoothstep(0.13, 0.03, shape.r)
  (color * (1 + dunes * 0.13 + grit)).mix(chalk, beach * 0.9)
}
