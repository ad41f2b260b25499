// One bird as the GPU draws it, with its reflection or its shadow.
import shading { Quad, Rgba, Vec2, sin, smoothstep, srgb, transparent, vec2 }
import ./paint { Lens, outside_ellipse }
import ./plumage { Look }

const shade = srgb(0x2a1620)

pub type Pose = standing | sitting | chick | flying | shadow

// `at` is a bird's feet, or its middle if it's in the air, and `size` is in kilometers.
pub data Figure {
  pose: Pose,
  at: Vec2,
  size: F32,
  heading: Vec2,
  phase: F32,
  is_young: Bool,
  is_wading: Bool = false,
}

pub fn Figure.quad(self) -> Quad {
  match @pose {
    :flying | :shadow => Quad.square(@at, @size * 0.75)
    :standing | :sitting | :chick => Quad {
      center: @at,
      across: vec2(@size * 0.7, 0),
      down: vec2(0, @size * 1.05),
    }
  }
}

pub fn Figure.color_at(self, at: Vec2, lens: Lens) -> Rgba {
  look = Look { pixel: lens.pixel / @size, is_young: @is_young }
  offset = (at - @at) / @size
  if @pose is :flying | :shadow {
    flier = look.flying(vec2(offset.dot(@heading), offset.cross(@heading)), lens.time * 13 + @phase)
    return if @pose is :flying { flier } else { shade.opaque() * (flier.a * 0.16) }
  }

  // Below its feet is its reflection if it's in the water, and otherwise its shadow.
  is_mirrored = offset.y > 0 and @is_wading
  ripple = if is_mirrored { sin(offset.y * 30 - lens.time * 3) * 0.02 } else { 0 }
  height = if is_mirrored { offset.y } else { -offset.y }
  body = @side_view(look, vec2(offset.x * @heading.x + ripple, height), lens.time)

  // From far away, reflections would only fill the gaps in a flock with gray.
  clarity = min(smoothstep(0.3, 0.1, look.pixel), smoothstep(2.4, 1.4, lens.point))
  if is_mirrored { return body * 0.3 * clarity }
  if @is_wading { return body }
  shadow = smoothstep(0.05, -0.05, outside_ellipse(offset, vec2(0.32, 0.08))) * 0.3
  body + shade.opaque() * (shadow * (1 - body.a))
}

fn Figure.side_view(self, look: Look, at: Vec2, time: F32) -> Rgba {
  stoop = if @is_wading { smoothstep(0.4, 0.8, sin(time * 1.3 + @phase)) } else { 0 }
  match @pose {
    :sitting => look.sitting(at, 0, transparent)
    :chick => look.chick(at, sin(time * 9 + @phase))
    else => look.standing(at, stoop, sin(time * 3 + @phase) * (1 - stoop))
  }
}
