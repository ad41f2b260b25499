// The creeks, which are pale lines of sand until a flood runs down them.
import gpu
import graphics as g
import shading { Quad, Rgba, Vec2, mix, saturate, sin, smoothstep, sqrt, srgb }
import ../rules/atlas { Lake }
import ../rules/creeks { creeks_per_lake, reaches_per_creek, reaches_per_lake }
import ../rules/world { World }
import ./paint { Lens, cover, distance_to_line }
import ./pan { Pan }

const bends_per_reach = 5

const dry_bed = srgb(0xe3b885)
const floodwater = srgb(0x3d9fc4)
const glint = srgb(0xbdeaf0)

// A short straight piece of a creek. `reach` counts through all of the lakes' reaches, and `along`
// goes from 0.0 at the mouth to 1.0 at the source. `level` is its level in its lake's pan.
data Bend { from: Vec2, to: Vec2, reach: Int, along: F32, level: F32 }

// `strength` goes from 0.0 to 1.0. `waterline` is that of the lake downstream.
data Flow { strength: F32, waterline: F32 }

pub type Streams { bends: gpu.Buffer<Bend> }

pub fn Streams.new() -> Streams {
  var bends = List<Bend>()
  count = reaches_per_creek * bends_per_reach
  for lake in Lake.all {
    for creek in 0..creeks_per_lake {
      first_reach = Int(lake) * reaches_per_lake + creek * reaches_per_creek
      for k in 0..count {
        along = F32(k) / F32(count)
        from = creeks.course(lake, creek, along)
        to = creeks.course(lake, creek, F32(k + 1) / F32(count))
        level = Pan.dry(lake).level_of(from)
        bends.push(Bend { from, to, reach: first_reach + k / bends_per_reach, along, level })
      }
    }
  }

  Streams { bends: gpu.Buffer.of(bends) }
}

pub fn Streams.draw(self, edit pass: g.RenderPass, world: World, pans: [Pan], lens: Lens) {
  var flow_list = List<Flow>()
  for index, wetland in world.wetlands {
    for amount in wetland.basin.reaches {
      strength = saturate(sqrt(F32(amount) / 9000))
      flow_list.push(Flow { strength, waterline: pans[index].waterline })
    }
  }

  flows = gpu.Buffer.of(flow_list)
  pass.draw_quads(
    @bends,
    :alpha,
    bend => Quad.stroke(bend.from, bend.to, 7 + lens.pixel),
    (pixel, bend) => bend.color_at(pixel.position_2d(), try flows.items().get(bend.reach), lens),
  )
}

// A creek is widest at its mouth. When it flows, it runs on across the salt until it meets the
// lake.
fn Bend.color_at(self, at: Vec2, flow: Flow, lens: Lens) -> Rgba {
  wetness = saturate(flow.strength * 5)
  pulse = sin(@along * 46 + lens.time * 7) * 0.5 + 0.5
  color = dry_bed.mix(floodwater.mix(glint, pulse * 0.4), wetness)
  when_dry = smoothstep(0.75, 0.9, @level)
  when_wet = smoothstep(-0.2, 0, @level - flow.waterline)
  outside = distance_to_line(at, @from, @to) - mix(2.2, 0.2, @along) - flow.strength * 3.5
  color.with_alpha(
    cover(outside + lens.pixel * 0.15, lens.pixel) * mix(when_dry, when_wet, wetness)
  )
}
