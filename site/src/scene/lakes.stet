// How a pan looks: a white crust when it's dry, and a mirror of the sky when it's wet.
import gpu
import graphics as g
import shading {
  Quad, Rgb, Rgba, Vec2, abs, exp, mix, noise, saturate, sin, smoothstep, srgb, vec2, white,
}
import ./paint { Lens, cover, rough }
import ./pan { Pan }

const salt = srgb(0xfbf6ee)
const stained_salt = srgb(0xe3c8b6)
const damp_salt = srgb(0xd9b3ae)
const shore = srgb(0xe8c695)

const deep_sky = srgb(0x2468a8)
const pale_sky = srgb(0x7cc0dc)
const shallows = srgb(0x8fd3c8)
const brine = srgb(0xe2688a)
const shrimp_red = srgb(0xff8a66)

pub fn draw(edit pass: g.RenderPass, pans: [Pan], lens: Lens) {
  pass.draw_quads(
    gpu.Buffer.of(pans),
    :alpha,
    pan => Quad.square(pan.center, pan.radius * 1.75),
    (pixel, pan) => color_at(pan, pixel.position_2d(), lens),
  )
}

fn color_at(pan: Pan, at: Vec2, lens: Lens) -> Rgba? {
  level = pan.level_of(at)
  if level > 1.3 { return none }

  // The bed is uneven, so the water has bays and islands. It's smoother toward the middle.
  bed = level + (rough(at / 44) - 0.38) * 0.6 * min(level + 0.15, 0.8)
  pixel = lens.pixel / pan.radius
  apron = smoothstep(1.2, 0.9, max(bed, level)) * 0.55
  ground = shore.mix(crust(bed, pan, at, lens), cover(bed - 1, pixel))

  depth = pan.waterline * 0.98 - bed
  flooded = cover(-depth, pixel) * smoothstep(0, 0.08, pan.waterline)
  color = if flooded > 0 { ground.mix(water(depth, pan, at, lens), flooded) } else { ground }
  color.with_alpha(max(apron, cover(bed - 1, pixel)))
}

// Each old waterline has left a stain, and from close by the salt is cracked into plates.
fn crust(bed: F32, pan: Pan, at: Vec2, lens: Lens) -> Rgb {
  rings = smoothstep(0.3, 0.9, noise(vec2(bed * 15, pan.seed * 10)))
  stains = rings * 0.6 + smoothstep(0.75, 1, bed) * 0.45 + smoothstep(0.5, 0, bed) * 0.2
  seam = min(abs(noise(at / 4) - 0.5), abs(noise(at.rotate(vec2(0.2, 0.16))) - 0.5))
  cracks = smoothstep(0.035, 0, seam) * smoothstep(1.8, 0.6, lens.pixel)
  damp = exp(-max(bed - pan.waterline, 0) * 11) * smoothstep(0, 0.2, pan.waterline)
  salt.mix(stained_salt, saturate(stains + cracks * 0.5)).mix(damp_salt, damp * 0.85)
}

// As a lake shrinks, the algae in its brine turn it pink from the edges in. They take as long to
// grow as the shrimp do, so a new flood is blue once it's more than a puddle.
fn water(depth: F32, pan: Pan, at: Vec2, lens: Lens) -> Rgb {
  ripple = noise(at / vec2(9, 1.8) + vec2(lens.time * 0.3, lens.time * 0.8)) - 0.5
  saltiness = smoothstep(0.73, 0.63, pan.waterline + depth * 0.18 + (noise(at / 30) - 0.5) * 0.08)
    * max(smoothstep(0.12, 0.3, pan.shrimp), smoothstep(0.33, 0.3, pan.waterline))
  sky = deep_sky.mix(pale_sky, smoothstep(0.9, -1.5, (at.y - pan.center.y) / pan.radius))
  fresh = shallows.mix(sky, smoothstep(0, 0.22, depth))
  salty = brine.mix(white, smoothstep(0.25, 0, depth) * 0.3)
  body = fresh
    .mix(shrimp_red, swarms(at, lens) * smoothstep(0.03, 0.45, pan.shrimp) * 0.7)
    .mix(salty, saltiness)
  lapping = exp(-depth * 90) * (0.35 + 0.2 * sin(lens.time * 1.5 + at.x * 0.1))
  mirrored = clouds(at + vec2(ripple * 7, 0), lens) * mix(0.6, 0.3, saltiness)
  body.mix(white, max(lapping, mirrored)) * (1 + ripple * 0.07)
}

// The clouds are far overhead, so their reflections slide as the camera moves.
fn clouds(at: Vec2, lens: Lens) -> F32 {
  overhead = at - (lens.view.top_left + lens.view.size / 2) * 0.25 - vec2(lens.time * 5, 0)
  smoothstep(0.52, 0.78, rough(overhead / vec2(110, 46)))
}

// Shrimp gather in drifting wisps, which break up into specks from close by.
fn swarms(at: Vec2, lens: Lens) -> F32 {
  drift = vec2(noise(at / 40 + lens.time * 0.05), noise(at / 40 + 9 - lens.time * 0.05)) * 44
  wisps = smoothstep(0.12, 0, abs(noise((at + drift) / 30) - 0.5)) * noise((at - drift) / 45)
  specks = smoothstep(0.62, 0.8, noise((at + drift * 0.3) * 1.1)) * 3
  saturate(wisps * mix(0.3, specks, smoothstep(2, 0.8, lens.pixel)))
}
