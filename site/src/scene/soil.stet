// The desert's answer to rain. It darkens, turns green, flowers and fades. This is all for show,
// and stays on the GPU.
import gpu
import graphics as g
import shading { Rgb, Vec2, exp, noise, saturate, smoothstep, srgb, vec2 }
import ../rules/storm
import ./clouds { Cloud }
import ./land
import ./paint { rough }

const cells = 220

const grass = srgb(0x93a446)
const lush = srgb(0x4f8a4c)
const daisies = srgb(0xf6ecd8)
const parakeelya = srgb(0xd877b5)

// Both go from 0.0 to 1.0.
data Patch { damp: F32, growth: F32 }
Patch is vector

pub type Soil { patches: g.Grid<Patch> }

pub fn Soil.new() -> Soil {
  Soil { patches: g.Grid.filled(cells, cells, Patch { damp: 0, growth: 0 }) }
}

pub fn Soil.pass_hours(edit self, hours: F32, sky: [Cloud]) {
  clouds = gpu.Buffer.of(sky)
  @patches.update((x, y, edit patch) => {
    at = land.corner + (vec2(F32(x), F32(y)) + 0.5) / cells * land.extent
    var rainfall: F32 = 0
    for cloud in clouds.items() {
      ragged = at + (vec2(rough(at / 150), rough(at / 150 + 17)) - 0.5) * 300
      rainfall += cloud.strength * smoothstep(storm.radius * 1.9, 0, (ragged - cloud.at).length())
    }

    patch.damp = saturate(patch.damp * exp(-hours / 170) + rainfall * hours / 16)
    patch.growth = saturate(patch.growth * exp(-hours / 800) + patch.damp * hours / 140)
  })
}

pub fn Soil.tint(self, ground: Rgb, at: Vec2) -> Rgb {
  patch = @patches.sample(land.uv_of(at), (a, b, t) => a + (b - a) * t)
  if patch.damp + patch.growth < 0.01 { return ground }

  // Plants come up first in the hollows between the dunes.
  hollows = noise(vec2(at.x / 42, (at.y + at.x * 0.32) / 9)) * 0.5 + noise(at / 55) * 0.5
  tufts = (noise(at.rotate(vec2(0.4, 0.3))) + noise(at.rotate(vec2(0.15, 0.55)))) / 2
  cover = smoothstep(0.25, 0.85, patch.growth * 0.8 + (hollows - 0.5) * 0.9 + (tufts - 0.5) * 0.25)
    * smoothstep(0, 0.15, patch.growth)
  leaves = grass.mix(lush, smoothstep(0.3, 0.8, hollows * patch.growth + patch.damp * 0.3))
  petals = daisies.mix(parakeelya, smoothstep(0.55, 0.62, noise(at / 70 + 5)))
  bloom = smoothstep(0.7, 0.82, tufts) * smoothstep(0.5, 0.1, patch.damp)
    * smoothstep(0.35, 0.7, patch.growth)
  ground.mix(leaves, cover * 0.82).mix(petals, bloom * cover * 0.75) * (1 - patch.damp * 0.3)
}
