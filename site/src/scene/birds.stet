// Poses each pair and its chicks. They're far larger than life, so that they can be seen at all.
import gpu
import graphics as g
import math { pi }
import shading { Vec2, direction, mix, saturate, sin, smoothstep, vec2 }
import ../rules/activity { Nest }
import ../rules/judgment { incubation, time_for_chicks }
import ../rules/pair { Pair }
import ./figure { Figure, Pose }
import ./flight_path { Journey }
import ./haunts
import ./instant { Instant }
import ./paint { Lens, chance }
import ./pan { Pan }
import ./troupe { Couple, Troupe }

// The figures of one frame, and what it takes to pose them. `roosts` are those of the birds that
// have been picked to stand for the coasts' flocks.
data Crowd {
  pans: [Pan],
  now: Instant,
  lens: Lens,
  figures: List<Figure> = [],
  roosts: List<Vec2> = [],
}

// From further than this, in kilometers to a point, a coast has too many birds to show them all.
const too_far_for_all: F32 = 1.5

pub fn draw(
  edit pass: g.RenderPass,
  pairs: [Pair],
  troupe: Troupe,
  pans: [Pan],
  now: Instant,
  lens: Lens,
) {
  var crowd = Crowd { pans, now, lens }
  for pair in pairs {
    if troupe.couples.get(pair.id) is some(couple) { crowd.add_family(pair, couple) }
  }

  // Nearer birds stand in front of farther ones, and those in the air are over them all.
  crowd.figures.sort_by(figure => if figure.pose is :flying { 1e9 } else { figure.at.y })
  pass.draw_quads(
    gpu.Buffer.of(crowd.figures),
    :premultiplied,
    figure => figure.quad(),
    (pixel, figure) => figure.color_at(pixel.position_2d(), lens),
  )
}

fn Crowd.add_family(edit self, pair: Pair, couple: Couple) {
  size = @size_on_ground(pair)
  var mates = 2
  if pair.activity is :resting(coast) and @lens.point > too_far_for_all {
    mates = if @make_room(haunts.roost(coast, pair.id), size) { 1 } else { 0 }
  }

  for mate, bird in couple.birds[..mates] {
    figure = Figure {
      pose: :standing,
      at: bird.at,
      size,
      heading: vec2(if bird.faces_east { 1 } else { -1 }, 0),
      phase: chance(pair.id, 30 + mate) * 100,
      is_young: @now.hour < pair.comes_of_age(),
      is_wading: @is_in_water(pair, bird.at),
    }

    if couple.journey is some(journey) {
      @add_flier(figure, journey)
    } else if mate == 0 and pair.activity is :nesting(nest) {
      @add_parent(figure, nest)
    } else {
      @figures.push(figure)
    }
  }
}

// The birds grow more slowly than the map as the camera comes down, so a crowd opens up. Off the
// coast they have no lake to hide, so from far away they stay large enough to be told for stilts.
fn Crowd.size_on_ground(self, pair: Pair) -> F32 {
  size = 15.5 * @lens.point.pow(0.17)
  if pair.activity is not :resting(_) { return size }
  mix(size, 29 * @lens.point.pow(0.7), smoothstep(too_far_for_all, 2.2, @lens.point))
}

// Takes this roost for a bird of this size, unless it would be heaped on one that's already there.
// The gap goes up in steps, so that the same birds are picked through most of a zoom.
fn Crowd.make_room(edit self, roost: Vec2, size: F32) -> Bool {
  gap = (size * 0.8 / 10).round() * 10
  if @roosts.any(other => (other - roost).length() < gap) { return false }
  @roosts.push(roost)
  true
}

fn Crowd.is_in_water(self, pair: Pair, at: Vec2) -> Bool {
  :lake(lake) = pair.activity.place() else return true
  @pans[Int(lake)].level_of(at) < @pans[Int(lake)].waterline
}

// A bird looms larger as it climbs, and its shadow falls further away.
fn Crowd.add_flier(edit self, figure: Figure, journey: Journey) {
  progress = journey.progress(@now)
  height = smoothstep(0, 0.4, sin(progress * pi))
  size = mix(figure.size, 24 * @lens.point.pow(0.35), height)
  flier = Figure { ..figure, pose: :flying, heading: journey.path.heading(progress), size }
  @figures.push(Figure { ..flier, pose: :shadow, at: flier.at + vec2(0.45, 0.8) * (size * height) })
  @figures.push(flier)
}

fn Crowd.add_parent(edit self, parent: Figure, nest: Nest) {
  if nest.has_hatched(@now.hour) {
    @figures.push(parent)
    @add_chicks(parent, nest)
    return
  }

  is_ashore = @pans[Int(nest.lake)].level_of(parent.at) > 1
  has_settled = is_ashore and @now.hours_since(nest.laid) > 40
  @figures.push(if has_settled { Figure { ..parent, pose: :sitting } } else { parent })
}

// Chicks circle their parent, and lose their down as they grow.
fn Crowd.add_chicks(edit self, parent: Figure, nest: Nest) {
  growth = saturate(@now.hours_since(nest.laid + incubation) / F32(time_for_chicks - incubation))
  size = parent.size * (0.3 + growth * 0.42)
  pose: Pose = if growth < 0.7 { :chick } else { :standing }
  for chick in 0..nest.eggs {
    phase = parent.phase + F32(chick) * 1.7
    at = parent.at + direction(phase + growth * 9) * vec2(0.5, 0.3) * parent.size
    @figures.push(Figure { ..parent, pose, at, size, phase, is_young: true })
  }
}
