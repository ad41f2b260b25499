// Moves each bird smoothly to wherever the rules have put it.
import shading { Vec2, exp, vec2 }
import ../rules/pair { Pair }
import ../rules/world { World }
import ./flight_path { Journey }
import ./haunts
import ./instant { Instant }
import ./pan { Pan }

pub data Bird { at: Vec2, faces_east: Bool = true }

// `journey` is the pair's flight, if it's in the air.
pub data Couple { birds: [Bird; 2], journey: Journey? = none }

// However busy the sky has been, only this many threads are kept.
const most_journeys = 3000

// `couples` is keyed by the pairs' ids. `journeys` are the flights whose threads still show.
pub type Troupe {
  pub readonly couples: Map<Int, Couple> = Map(),
  pub readonly journeys: List<Journey> = [],
}

pub fn Troupe.new() -> Troupe { Troupe {} }

// `hours` have passed since the last call.
pub fn Troupe.follow(edit self, world: World, now: Instant, hours: F32) {
  pans = pan.pans_of(world)
  stride = 1 - exp(-hours / 16)
  var couples = Map<Int, Couple>()
  for pair in world.flock.pairs {
    var couple = @couples.get(pair.id) else Couple.new(pair, pans, now)
    if pair.activity is :flying(flight) {
      if couple.journey?.left != flight.left {
        landing = haunts.landing(flight.to, pans, 2 * pair.id, now)
        journey = Journey(flight, pair.id, couple.birds[0].at, landing)
        couple.journey = journey
        @journeys.push(journey)
      }

      couple.fly(now)
    } else {
      couple.journey = none
      for mate, edit bird in couple.birds { bird.walk_to(goal(pair, mate, pans, now), stride) }
    }

    couples[pair.id] = couple
  }

  @couples = couples
  @forget_old_journeys(now)
}

fn Troupe.forget_old_journeys(edit self, now: Instant) {
  @journeys.retain(journey => now.hour < journey.lands + journey.hours_remembered())
  if @journeys.size > most_journeys { @journeys.remove_range(0, @journeys.size - most_journeys) }
}

fn Couple.new(pair: Pair, pans: [Pan], now: Instant) -> Couple {
  place = pair.activity.flight()?.from else pair.activity.place()
  Couple {
    birds: [
      Bird { at: haunts.landing(place, pans, 2 * pair.id, now) },
      Bird { at: haunts.landing(place, pans, 2 * pair.id + 1, now) },
    ],
  }
}

// The second bird falls in behind the first, from wherever it was standing.
fn Couple.fly(edit self, now: Instant) {
  journey = @journey else return
  progress = journey.progress(now)
  behind = vec2(-13, 9).rotate(journey.path.heading(progress))
  gap = (@birds[1].at - @birds[0].at).mix(behind, shading.saturate(progress))
  @birds[0].at = journey.path.point(progress)
  @birds[1].at = @birds[0].at + gap
}

// One bird sits on the eggs while its mate feeds, and then both take the chicks to the water.
fn goal(pair: Pair, mate: Int, pans: [Pan], now: Instant) -> Vec2 {
  bird = 2 * pair.id + mate
  :nesting(nest) = pair.activity else return haunts.landing(pair.activity.place(), pans, bird, now)
  pan = pans[Int(nest.lake)]
  if nest.has_hatched(now.hour) { return haunts.in_creche(pan, nest, bird, now) }
  if mate == 1 { return haunts.wading(pan, bird, now) }
  haunts.nest_site(nest.lake, nest.site)
}

// `stride` is the share of the way that it covers.
fn Bird.walk_to(edit self, goal: Vec2, stride: F32) {
  way = goal - @at
  if way.x.abs() > 0.3 { @faces_east = way.x > 0 }
  @at += way * stride
}
