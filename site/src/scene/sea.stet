// The sea around the continent.
import shading { Rgb, Vec2, exp, noise, sin, smoothstep, srgb, vec2 }
import ./paint { Lens }

const deep = srgb(0x0c2233)
const shelf = srgb(0x14506a)
const shallows = srgb(0x3fa5a5)
const foam = srgb(0xe8f6ee)

pub fn color_at(at: Vec2, km_offshore: F32, lens: Lens) -> Rgb {
  swell = noise(at / vec2(60, 34) + vec2(lens.time * 0.06, 0))
  water = deep
    .mix(shelf, exp(-km_offshore / 130) * smoothstep(330, 180, km_offshore))
    .mix(shallows, exp(-km_offshore / 24) * 0.9)

  // Lines of surf roll in, like the water lines of an engraved chart.
  crest = smoothstep(0.8, 1, sin(km_offshore.sqrt() * 3.4 + lens.time * 0.9 + swell * 2.5))
  surf = crest * exp(-km_offshore / 26) * 0.3 * swell + exp(-km_offshore / 1.5) * 0.5
  (water * (0.95 + swell * 0.1)).mix(foam, surf)
}
