// The curve that a pair flies along.
import math { pi }
import shading { Vec2, saturate, sin, vec2 }
import ../rules/activity { Errand, Flight }
import ../rules/atlas { Spot }
import ../rules/calendar { Hour, hours_per_day }
import ./instant { Instant }
import ./paint { chance }

// A Bezier curve from `from` to `to`. `lead` is how far ahead of its flock the pair gets.
pub data Path { from: Vec2, early: Vec2, late: Vec2, to: Vec2, lead: F32 }

pub data Journey { path: Path, left: Hour, lands: Hour, errand: Errand }

// Pairs that set out on the same day steer for the same two points, so they fly as a flock. Every
// flight bows to its right, which keeps the way out apart from the way back.
pub fn Journey.new(flight: Flight, pair: Int, from: Vec2, to: Vec2) -> Journey {
  start = on_map(flight.from.spot())
  span = on_map(flight.to.spot()) - start
  flock = flight.left / hours_per_day + flight.from.spot().x
  bow = span.perpendicular()
  scatter = vec2(chance(pair, 20) - 0.5, chance(pair, 21) - 0.5) * 70
  early = start + span * 0.25 + bow * (0.06 + chance(flock, 0) * 0.16) + scatter
  late = start + span * 0.72 + bow * (0.02 + chance(flock, 1) * 0.18) + scatter
  path = Path {
    from,
    early,
    late,
    to,
    lead: (chance(pair, 22) - 0.5) * min(300 / span.length(), 0.4),
  }

  Journey { path, left: flight.left, lands: flight.lands(), errand: flight.errand }
}

fn on_map(spot: Spot) -> Vec2 { vec2(F32(spot.x), F32(spot.y)) }

// How long its thread stays on the map. Those that say how a colony ended last the longest.
pub fn Journey.hours_remembered(self) -> Int {
  if @errand is :chasing_rain | :moving_on { 30 * hours_per_day } else { 540 * hours_per_day }
}

// How far along its path the pair is, from 0.0 to 1.0.
pub fn Journey.progress(self, now: Instant) -> F32 {
  even = saturate(now.hours_since(@left) / F32(@lands - @left))
  even + @path.lead * sin(even * pi)
}

pub fn Path.point(self, progress: F32) -> Vec2 {
  middle = @early.mix(@late, progress)
  @from
    .mix(@early, progress)
    .mix(middle, progress)
    .mix(middle.mix(@late.mix(@to, progress), progress), progress)
}

pub fn Path.heading(self, progress: F32) -> Vec2 {
  (@point(progress + 0.01) - @point(progress - 0.01)).normalize_or_zero()
}

test "a journey begins and ends where and when its flight does" {
  flight = Flight { from: :coast(:coorong), to: :lake(:frome), left: 10, errand: :chasing_rain }
  (from, to) = (vec2(2700, 2900), vec2(3000, 2300))
  journey = Journey(flight, 7, from, to)
  expect (journey.path.point(journey.progress(Instant { hour: 10 })) - from).length() < 0.01
  expect (journey.path.point(journey.progress(Instant { hour: 66 })) - to).length() < 0.01
}
