// The pairs that have lately moved on, and why. This is for the viewer, and no bird sees it.
import ./atlas { Lake }
import ./calendar { Hour, hours_per_day }
import ./flock_laws
import ./judgment { Reason }
import ./pair { Event }

pub const days_counted = 30

pub data Departure { lake: Lake, hour: Hour, reason: Reason }

// `recent` has those of less than 30 days ago, oldest first.
pub type Departures { pub readonly recent: List<Departure> = [] }

pub fn Departures.new() -> Departures { Departures {} }

// How many pairs it has as leaving that lake in that hour, for that reason.
pub spec fn Departures.times(self, departure: Departure) -> Int {
  @recent.count(other => other == departure)
}

// `events` are those of this hour.
pub fn Departures.pass_hour(edit self, now: Hour, events: [Event]) {
  claim every departure: Departure {
    kept = if now - departure.hour < 30 * 24 { (old self).times(departure) } else { 0 }
    fresh = flock_laws.times_reported(events, departure.lake, departure.reason)
    @times(departure) == kept + if departure.hour == now { fresh } else { 0 }
  }

  @recent.retain(departure => now - departure.hour < days_counted * hours_per_day)
  for event in events {
    if event is :passed_over(lake, reason) { @recent.push(Departure { lake, hour: now, reason }) }
  }
}

pub fn Departures.count(self, lake: Lake, reason: Reason) -> Size {
  @recent.count(departure => departure.lake == lake and departure.reason == reason)
}

test "a departure counts at its own lake, for its own reason, until it's 30 days old" {
  var departures = Departures()
  departures.pass_hour(5, [:passed_over(:frome, :crowded), :passed_over(:woods, :food_scarce)])
  departures.pass_hour(6, [:passed_over(:frome, :crowded), :passed_over(:frome, :water_too_brief)])
  departures.pass_hour(5 + 30 * 24 - 1, [])
  expect Reason.all.map(reason => departures.count(:frome, reason)) == [1, 2, 0]
  departures.pass_hour(5 + 30 * 24, [])
  expect Reason.all.map(reason => departures.count(:frome, reason)) == [1, 1, 0]
}
