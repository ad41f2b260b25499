// The desert. Its broad features are painted once, and its grain is added in each frame so that it
// stays sharp when the camera comes close.
import gpu
import graphics as g
import shading { Rgb, Rgba, Vec2, abs, noise, saturate, sin, smoothstep, srgb, vec2 }
import ../rules/atlas { Lake }
import ./outline
import ./paint { Lens, rough }
import ./pan { Pan }

// The part of the map that's painted, in kilometers.
pub const corner = vec2(-400, -300)
pub const extent = vec2(5000, 4400)

const rust = srgb(0xad5229)
const ocher = srgb(0xca8040)
const straw = srgb(0xe2b374)
const chalk = srgb(0xf3e2c4)
const umber = srgb(0x6e3324)
const scrub = srgb(0x8f8a48)

// The alpha of `colors` is how much clay there is. The channels of `shape` are the distance inland
// in hundreds of kilometers, how sandy the ground is, and how far its dunes bend.
pub data Land { colors: g.Texture, shape: g.Texture }

pub fn Land.new() -> Land {
  // Measuring to every edge of the coast is slow, so that's done coarsely and then roughened.
  coast = gpu.Buffer.of(outline.edges())
  smooth = painted(300, at => shading.rgba(outline.km_inland(at, coast.items()) / 100, 0, 0, 1))
  shape = painted(1000, at => shape_at(at, smooth.sample(uv_of(at)).r * 100))
  pans = gpu.Buffer.of(Lake.all.map(lake => Pan.dry(lake)))
  colors = painted(1250, at => {
    color_at(at, shape.sample(uv_of(at)).r * 100, km_to_nearest(at, pans.items()))
  })

  Land { colors, shape }
}

pub fn uv_of(at: Vec2) -> Vec2 { (at - corner) / extent }

pub fn Land.km_inland(self, at: Vec2) -> F32 { @shape.sample(uv_of(at)).r * 100 }

inline fn painted(size: g.Extent, color: pure fn(Vec2) -> Rgba) -> g.Texture {
  texture = g.create_writable_texture(size, size)
  texture.fill((x, y) => color(corner + (vec2(F32(x), F32(y)) + 0.5) / F32(size) * extent))
  texture
}

fn shape_at(at: Vec2, km_inland: F32) -> Rgba {
  ragged = km_inland + (rough(at / 90) - 0.5) * 62
  sandiness = smoothstep(0.62, 0.42, hilliness(at)) * smoothstep(60, 320, km_inland)
  shading.rgba(ragged / 100, sandiness, noise(at / 420) + noise(at / 110) * 0.16, 1)
}

fn hilliness(at: Vec2) -> F32 {
  noise(at / 520 + vec2(3.1, 8.4)) * 0.75 + noise(at / 190) * 0.25
}

// The ranges are long folds with sharp crests.
fn ridge_height(at: Vec2) -> F32 { 1 - abs(rough(at / vec2(170, 95)) * 2 - 1) }

fn km_to_nearest(at: Vec2, pans: [Pan]) -> F32 {
  var nearest: F32 = 1e9
  for pan in pans {
    nearest = min(nearest, (at - pan.center).length() - pan.radius)
  }

  nearest
}

fn color_at(at: Vec2, km_inland: F32, km_from_pan: F32) -> Rgba {
  swirled = at + vec2(rough(at / 380), rough(at / 380 + 40)) * 420

  // The ground is kept dark beside a pan, so that the salt and the nests stand out from it.
  openness = smoothstep(40, 230, km_from_pan)
  tone = shading.mix(0.3, rough(swirled / vec2(560, 300)) + 0.08, 0.35 + 0.65 * openness)
  var color = rust.mix(ocher, smoothstep(0.2, 0.47, tone)).mix(straw, smoothstep(0.47, 0.7, tone))

  // Small claypans gather in the palest and flattest country.
  hills = smoothstep(0.48, 0.72, hilliness(at))
  plains = smoothstep(80, 240, km_inland) * smoothstep(0.7, 0, hills)
  clay = rough(swirled / vec2(52, 32)) + (tone - 0.58) * 0.6 - (1 - plains) * 0.4
  color = color.mix(chalk, smoothstep(0.62, 0.85, tone) * 0.55 * plains).mix(rust, hills * 0.3)
    * shading.rgb(1, 1, 1 - hills * 0.2)

  // The east and the north get enough rain for scrub to grow.
  damp_km = 70 + 260 * smoothstep(2900, 4000, at.x) + 150 * smoothstep(900, 200, at.y)
  color = color.mix(scrub, 0.72 * smoothstep(damp_km, 0, km_inland + (rough(at / 120) - 0.5) * 220))

  height = ridge_height(at)
  sunward = (height - ridge_height(at - vec2(3, 4))) * (0.35 + hills * 2.6)
  (color.mix(umber, hills * height.powi(4) * 0.5) * (1 + sunward)).with_alpha(clay)
}

// The ground's color under its dunes and grit.
pub fn grained(color: Rgb, clay: F32, shape: Rgba, at: Vec2, lens: Lens) -> Rgb {
  wobble = noise(at / vec2(70, 16))
  phase = (at.y + at.x * 0.32 + shape.b * 190) / 2.3 + wobble * 4.5
  dunes = sin(phase + 0.6 * sin(phase)) * shape.g * (0.3 + wobble) * smoothstep(9, 3, lens.pixel)
  grit = (noise(at / 5) - 0.5) * 0.12 + (noise(at * 0.9) - 0.5) * 0.2 * saturate(2 - lens.pixel)
  beach = smoothstep(0.13, 0.03, shape.r)
  claypan = smoothstep(0, 0.012 * lens.pixel, clay + grit * 0.25 - 0.69)
  (color * (1 + dunes * 0.13 + grit)).mix(chalk, max(beach * 0.9, claypan * 0.72))
}
