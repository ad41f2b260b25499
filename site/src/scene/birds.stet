// Draws the birds, far larger than life so that they can be seen at all.
import gpu
import graphics as g
import math { pi }
import shading { Quad, Rgba, Vec2, direction, sin, smoothstep, srgb, transparent, vec2 }
import ../rules/activity { Nest }
import ../rules/calendar { hours_per_year }
import ../rules/judgment { incubation, time_for_chicks }
import ../rules/pair { Pair }
import ./flight_path { Journey }
import ./instant { Instant }
import ./paint { Lens, chance, outside_ellipse }
import ./pan { Pan }
import ./plumage { Look }
import ./troupe { Couple, Troupe }

const shade = srgb(0x2a1620)

type Pose = standing | sitting | chick | flying | shadow

// `at` is a bird's feet, or its middle if it's in the air, and `size` is in kilometers.
data Figure {
  pose: Pose,
  at: Vec2,
  size: F32,
  heading: Vec2,
  phase: F32,
  is_young: Bool,
  is_wading: Bool = false,
}

// The birds grow more slowly than the map as the camera comes down, so a crowd opens up.
fn size_in_km(lens: Lens) -> F32 { 15.5 * lens.point.pow(0.17) }

pub fn draw(
  edit pass: g.RenderPass,
  pairs: [Pair],
  troupe: Troupe,
  pans: [Pan],
  now: Instant,
  lens: Lens,
) {
  var figures = List<Figure>()
  for pair in pairs {
    couple = troupe.couples.get(pair.id) else continue
    add_family(edit figures, pair, couple, pans, now, lens)
  }

  // Nearer birds stand in front of farther ones, and those in the air are over them all.
  figures.sort_by(figure => if figure.pose is :flying { 1e9 } else { figure.at.y })
  pass.draw_quads(
    gpu.Buffer.of(figures),
    :premultiplied,
    figure => figure.quad(),
    (pixel, figure) => figure.color_at(pixel.position_2d(), lens),
  )
}

fn add_family(
  edit figures: List<Figure>,
  pair: Pair,
  couple: Couple,
  pans: [Pan],
  now: Instant,
  lens: Lens,
) {
  // There's no water to hide off the coast, so from far away the birds there can be larger.
  is_inland = pair.activity is not :resting(_)
  room_to_grow = if is_inland { 1 } else { 1 + 0.5 * smoothstep(1, 4, lens.point) }
  for mate, bird in couple.birds {
    figure = Figure {
      pose: :standing,
      at: bird.at,
      size: size_in_km(lens) * room_to_grow,
      heading: vec2(if bird.faces_east { 1 } else { -1 }, 0),
      phase: chance(pair.id, 30 + mate) * 100,
      is_young: now.hour - pair.fledged < hours_per_year / 2,
      is_wading: is_in_water(pair, bird.at, pans),
    }

    if couple.journey is some(journey) {
      add_flier(edit figures, figure, journey, now, lens)
    } else if mate == 0 and pair.activity is :nesting(nest) {
      add_parent(edit figures, figure, nest, pans[Int(nest.lake)], now)
    } else {
      figures.push(figure)
    }
  }
}

fn is_in_water(pair: Pair, at: Vec2, pans: [Pan]) -> Bool {
  :lake(lake) = pair.activity.place() else return true
  pans[Int(lake)].level_of(at) < pans[Int(lake)].waterline
}

// A bird looms larger as it climbs, and its shadow falls further away.
fn add_flier(
  edit figures: List<Figure>,
  figure: Figure,
  journey: Journey,
  now: Instant,
  lens: Lens,
) {
  progress = journey.progress(now)
  height = smoothstep(0, 0.4, sin(progress * pi))
  flier = Figure {
    ..figure,
    pose: :flying,
    heading: journey.path.heading(progress),
    size: shading.mix(figure.size, 24 * lens.point.pow(0.35), height),
  }

  figures.push(Figure {
    ..flier,
    pose: :shadow,
    at: figure.at + vec2(0.45, 0.8) * (flier.size * height),
  })

  figures.push(flier)
}

fn add_parent(edit figures: List<Figure>, parent: Figure, nest: Nest, pan: Pan, now: Instant) {
  if not nest.has_hatched(now.hour) {
    is_home = pan.level_of(parent.at) > 1 and now.hours_since(nest.laid) > 40
    figures.push(if is_home { Figure { ..parent, pose: :sitting } } else { parent })
    return
  }

  figures.push(parent)
  growth =
    shading.saturate(now.hours_since(nest.laid + incubation) / F32(time_for_chicks - incubation))
  for chick in 0..nest.eggs {
    phase = parent.phase + F32(chick) * 1.7
    offset = direction(phase + growth * 9) * vec2(0.5, 0.3) * parent.size
    size = parent.size * (0.3 + growth * 0.42)
    pose: Pose = if growth < 0.7 { :chick } else { :standing }
    figures.push(Figure { ..parent, pose, at: parent.at + offset, size, phase, is_young: true })
  }
}

fn Figure.quad(self) -> Quad {
  match @pose {
    :flying | :shadow => Quad.square(@at, @size * 0.75)
    :standing | :sitting | :chick => Quad {
      center: @at,
      across: vec2(@size * 0.7, 0),
      down: vec2(0, @size * 1.05),
    }
  }
}

fn Figure.color_at(self, at: Vec2, lens: Lens) -> Rgba {
  look = Look { pixel: lens.pixel / @size, is_young: @is_young }
  offset = (at - @at) / @size
  if @pose is :flying | :shadow {
    flier = look.flying(vec2(offset.dot(@heading), offset.cross(@heading)), lens.time * 13 + @phase)
    return if @pose is :flying { flier } else { shade.opaque() * (flier.a * 0.16) }
  }

  // Below its feet is its reflection if it's in the water, and otherwise its shadow.
  is_mirrored = offset.y > 0 and @is_wading
  ripple = if is_mirrored { sin(offset.y * 30 - lens.time * 3) * 0.02 } else { 0 }
  body = @side_view(
    look,
    vec2(offset.x * @heading.x + ripple, if is_mirrored { offset.y } else { -offset.y }),
    lens.time,
  )
  if is_mirrored { return body * 0.3 * smoothstep(0.3, 0.1, look.pixel) }
  shadow = if @is_wading {
    0
  } else {
    smoothstep(0.05, -0.05, outside_ellipse(offset, vec2(0.32, 0.08))) * 0.3
  }

  body + shade.opaque() * (shadow * (1 - body.a))
}

fn Figure.side_view(self, look: Look, at: Vec2, time: F32) -> Rgba {
  stoop = if @is_wading { smoothstep(0.4, 0.8, sin(time * 1.3 + @phase)) } else { 0 }
  match @pose {
    :sitting => look.sitting(at, 0, transparent)
    :chick => look.chick(at, sin(time * 9 + @phase))
    else => look.standing(at, stoop, sin(time * 3 + @phase) * (1 - stoop))
  }
}
