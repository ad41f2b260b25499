// The things that a pair of stilts can be doing.
import ./atlas { Coast, Lake, Place }
import ./calendar { Hour }
import ./fat { Reserve }
import ./judgment { Clutch, Doubt, incubation, time_for_chicks }

const flight_km_per_hour = 11

pub type Activity = resting(Coast) | flying(Flight) | judging(Visit) | nesting(Nest)

// Why a pair is in the air.
pub type Errand = chasing_rain | moving_on | raised_young | walked_away | first_flight

// Why a pair had to give up its nest.
pub type Loss = lake_dried | shrimp_gave_out

pub data Flight { from: Place, to: Place, left: Hour, errand: Errand }

// `depth_seen` is the waterline at the pair's last look, and `estimate` is what it made of that.
pub data Visit {
  lake: Lake,
  arrived: Hour,
  looked: Hour,
  depth_seen: Size,
  estimate: Size? = none,
  doubt: Doubt = :water_not_falling,
}

// Where a nest is at its lake: the number of its colony, and its place in that colony's ring.
pub data Site { colony: Size, place: Size }

pub const first_site = Site { colony: 0, place: 0 }

// `young_fat` is what each two chicks have put on.
pub data Nest {
  lake: Lake,
  site: Site,
  laid: Hour,
  eggs: Clutch,
  estimate: Size,
  young_fat: Reserve = Reserve.of(0),
} where estimate >= time_for_chicks

pub fn Flight.lands(self) -> Hour {
  @left + 1 + atlas.km_between(@from, @to) / flight_km_per_hour
}

pub fn Nest.has_hatched(self, now: Hour) -> Bool { now >= @laid + incubation }

// Stilt chicks catch their own food. Returns false if they can't catch enough to live on.
pub fn Nest.feed_chicks(edit self, now: Hour, ration: Size) -> Bool {
  claim identical(self, Nest { ..old self, young_fat: @young_fat })

  if not @has_hatched(now) { return true }
  @young_fat.eat(ration)
  if @young_fat.left < fat.upkeep { return false }
  @young_fat.pay_upkeep()
  true
}

pub fn Activity.flight(self) -> Flight? {
  if self is :flying(flight) { flight } else { none }
}

pub fn Activity.nest(self) -> Nest? {
  if self is :nesting(nest) { nest } else { none }
}

// Where a pair is, or is bound for.
pub fn Activity.place(self) -> Place {
  match self {
    :resting(coast) => :coast(coast)
    :flying(flight) => flight.to
    :judging(visit) => :lake(visit.lake)
    :nesting(nest) => :lake(nest.lake)
  }
}

// How many birds of the family are feeding in a lake.
pub fn Activity.mouths(self, now: Hour) -> Size {
  match self {
    :resting(_) | :flying(_) => 0
    :judging(_) => 2
    :nesting(nest) => if nest.has_hatched(now) { 2 + nest.eggs } else { 2 }
  }
}

expect Flight { from: :coast(:coorong), to: :lake(:frome), left: 10, errand: :chasing_rain }.lands()
  == 66

test "a pair's place is where it stands, or where it's flying to" {
  flight = Flight { from: :lake(:woods), to: :lake(:frome), left: 0, errand: :moving_on }
  visit = Visit { lake: :ballard, arrived: 0, looked: 0, depth_seen: 1 }
  nest = Nest { lake: :amadeus, site: first_site, laid: 0, eggs: 2, estimate: 1200 }
  activities: List<Activity> = [
    :resting(:esperance),
    :flying(flight),
    :judging(visit),
    :nesting(nest),
  ]
  expect activities.map(activity => activity.place())
    == [:coast(:esperance), :lake(:frome), :lake(:ballard), :lake(:amadeus)]
}
