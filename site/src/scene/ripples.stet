// The faint rings in which news of a flood spreads toward the coast.
import gpu
import graphics as g
import math
import shading { Vec2, exp, smoothstep, srgb }
import ../rules/news
import ../rules/wetland { Wetland }
import ./instant { Instant }
import ./land { Land }
import ./paint { Lens }
import ./pan { Pan }

const farthest: F32 = 2400
const color = srgb(0xfff6e0)
const segments = 160

data Ripple { center: Vec2, radius: F32 }

pub fn draw(edit pass: g.RenderPass, wetlands: [Wetland], land: Land, now: Instant, lens: Lens) {
  spreading = wetlands
    .flat_map(wetland => wetland.news)
    .map(item => Ripple {
      center: Pan.dry(item.lake).center,
      radius: now.hours_since(item.sent) * news.km_per_hour,
    })
    .filter(ripple => ripple.radius < farthest)
  if spreading.is_empty() { return }

  // Each is a band that's sharp at its front and fades behind.
  ripples = gpu.Buffer.of(spreading)
  pass.draw(
    :triangle_strip,
    2 * (segments + 1),
    spreading.size,
    :alpha,
    (corner, index) => {
      ripple = try ripples.items().get(index)
      behind = F32(corner % 2)
      outward = shading.direction(F32(corner / 2) / segments * math.tau)
      at = ripple.center + outward * max(ripple.radius - behind * lens.point * 22, 0)
      strength = smoothstep(farthest, 300, ripple.radius) * smoothstep(100, 300, ripple.radius)
        * smoothstep(-160, 20, land.km_inland(at))
      (lens.view.project(at), (behind, strength))
    },
    (_, (behind, strength), _) => color.with_alpha(
      strength * 0.3 * exp(-behind * 6) * smoothstep(0, 0.06, behind)
    ),
  )
}
