// Storms, which are seen a little from the south so that they don't hide where their rain falls.
import gpu
import graphics as g
import shading {
  Quad, Rgba, Vec2, direction, exp, fract, mix, noise, random, saturate, sin, smoothstep, sqrt,
  srgb, vec2,
}
import ../rules/storm { Storm }
import ./paint { Lens, chance, rough }

const radius: F32 = storm.radius
const puffs_per_cloud = 64

const sunlit = srgb(0xfffaf2)
const shaded = srgb(0x8d9ab8)
const underside = srgb(0x39425f)
const rain = srgb(0xcfe2f5)
const lightning = srgb(0xfff1d0)

// `at` is where the rain falls, and `strength` goes from 0.0 to 1.0.
pub data Cloud { id: Int, at: Vec2, strength: F32 }

// `height` goes from 0.0 at the cloud's base to 1.0 at its top.
data Puff { at: Vec2, radius: F32, height: F32, seed: F32, opacity: F32, flash: F32 }

// A storm moves once an hour, and its cloud follows it smoothly.
pub fn follow(clouds: [Cloud], storms: [Storm], seconds: F32) -> List<Cloud> {
  storms.map(storm => {
    at = vec2(F32(storm.at.x), F32(storm.at.y))
    was = clouds.first_where(cloud => cloud.id == storm.id)
      else Cloud { id: storm.id, at, strength: 0 }
    Cloud {
      id: storm.id,
      at: was.at.mix(at, 1 - exp(-22 * seconds)),
      strength: mix(was.strength, F32(storm.strength) / 100, 1 - exp(-12 * seconds)),
    }
  })
}

pub fn draw(edit pass: g.RenderPass, clouds: [Cloud], lens: Lens) {
  if clouds.is_empty() { return }
  pass.draw_quads(
    gpu.Buffer.of(clouds),
    :premultiplied,
    cloud => Quad.square(cloud.at - vec2(0, radius * 0.2), radius * 1.5),
    (pixel, cloud) => cloud.rain_at(pixel.position_2d(), lens),
  )
  pass.draw_quads(
    gpu.Buffer.of(clouds.flat_map(cloud => cloud.puffs(lens))),
    :alpha,
    puff => Quad.square(puff.at, puff.radius * 1.3),
    (pixel, puff) => puff.color_at(pixel.position_2d(), lens),
  )
}

fn Cloud.size(self) -> F32 { radius * (0.6 + 0.6 * @strength) }

// The puffs are heaped from the base up, and the heap turns slowly.
fn Cloud.puffs(self, lens: Lens) -> List<Puff> {
  beat = lens.time * 0.8 + chance(@id, 0)
  flash = exp(-fract(beat) * 7) * smoothstep(0.7, 1, @strength) * random(beat.to_int_clamped())
  strike = vec2(random(beat.to_int_clamped() +% 99) * 1.4 - 0.7, 0.1)

  // The camera passes through the cloud as it comes down.
  opacity = smoothstep(0, 0.4, @strength) * mix(0.25, 1, smoothstep(0.8, 2.2, lens.point))
  List.filled_by(puffs_per_cloud, k => {
    height = (F32(k) / puffs_per_cloud).pow(1.7)
    puff = @id * puffs_per_cloud + k
    spread = sqrt(chance(puff, 1)) * (1.05 - height * 0.8)
    around = direction(F32(k) * 2.4 + lens.time * 0.12) * vec2(1, 0.3) * spread
    Puff {
      at: @at + (around + vec2(height * 0.2, -height * 0.62)) * @size() - vec2(0, radius * 1.05),
      radius: @size() * (0.2 + chance(puff, 2) * 0.14) * (1 + 0.08 * sin(lens.time + F32(k))),
      height,
      seed: chance(puff, 3) * 90,
      opacity,
      flash: flash * smoothstep(0.7, 0, (around - strike).length() + height),
    }
  })
}

fn Puff.color_at(self, at: Vec2, lens: Lens) -> Rgba {
  offset = (at - @at) / @radius
  billow = rough(offset * 1.9 + vec2(@seed, lens.time * 0.2)) - 0.5
  light = @height * 0.75 + 0.22 - offset.y * 0.3 - offset.x * 0.13 + billow * 0.3
  color =
    underside.mix(shaded, smoothstep(0, 0.55, light)).mix(sunlit, smoothstep(0.4, 1.05, light))
  density = smoothstep(1, 0.78, offset.length() + billow * 0.55)
  color.mix(lightning, @flash).with_alpha(density * @opacity)
}

// The cloud's shadow, and the slanting streaks of rain over it. The color is premultiplied.
fn Cloud.rain_at(self, at: Vec2, lens: Lens) -> Rgba {
  offset = (at - @at) / radius
  shadow = smoothstep(1.25, 0.35, (offset / vec2(1, 0.8)).length()) * 0.42 * @strength

  across = (offset.x + offset.y * 0.14 + 0.1) * radius / @size()
  curtain = smoothstep(0.9, 0.55, across.abs()) * smoothstep(-1.15, -0.95, offset.y)
    * smoothstep(0.6, 0.15, offset.y + across * across * 0.5)
  lane = (at.x + at.y * 0.14) / (lens.point * 1.5)
  streaks = smoothstep(0.58, 0.9, noise(vec2(lane, at.y / (lens.point * 17) - lens.time * 11)))
  veils = noise(vec2(across * 5 + F32(@id), lens.time * 0.6))
  downpour = curtain * saturate(streaks * 0.6 + veils * 0.22) * @strength
  (underside.opaque() * shadow).mix(rain.opaque(), downpour)
}
