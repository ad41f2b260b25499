// What the viewer is told about a lake. Unlike the birds, they get to see how long it will last.
import ../rules/activity { Activity, Nest }
import ../rules/atlas { Lake }
import ../rules/basin { microns_per_mm }
import ../rules/calendar { Hour, hours_per_day }
import ../rules/forecast { Ending, Forecast }
import ../rules/judgment { time_for_chicks }
import ../rules/world { World }
import ./days

// The shrimp give out a little before the water does, so a nest needs this many days to spare.
const safety_days = 3

// `in_time` has the days until each nest's chicks will fly. A nest that will be given up is in
// `too_late` instead, with the fewest days that it would need. `guesses` has the days that each
// pair expects the water to last. All are counted from now.
pub data Survey {
  depth_mm: Int,
  days_left: Int,
  shrimp_percent: Int = 0,
  on_the_way: Int = 0,
  judging: Int = 0,
  eggs: Int = 0,
  chicks: Int = 0,
  in_time: List<Int> = [],
  too_late: List<Int> = [],
  guesses: List<Int> = [],
}

pub fn Survey.of(world: World, forecast: Forecast, lake: Lake) -> Survey {
  wetland = world.wetland(lake)
  var survey = Survey {
    depth_mm: wetland.basin.depth / microns_per_mm,
    days_left: days.until(forecast.dries(lake), world.now),
    shrimp_percent: wetland.shrimp_percent(),
  }

  for pair in world.flock.pairs {
    if pair.activity.place() == :lake(lake) {
      survey.count(pair.activity, world.now, nest => forecast.ending_of(nest))
    }
  }

  survey
}

fn Survey.count(edit self, activity: Activity, now: Hour, ending_of: fn(Nest) -> Ending) {
  match activity {
    :resting(_) => {}
    :flying(_) => @on_the_way += 1
    :judging(visit) => {
      @judging += 1
      if visit.estimate is some(hours) { @guesses.push(days.until(visit.looked + hours, now)) }
    }
    :nesting(nest) => {
      if nest.has_hatched(now) { @chicks += nest.eggs } else { @eggs += nest.eggs }
      ending = ending_of(nest)
      needed = days.until(max(ending.hour, nest.laid + time_for_chicks), now)
      if ending.raises_young { @in_time.push(needed) } else { @too_late.push(needed) }
      @guesses.push(days.until(nest.laid + nest.estimate, now))
    }
  }
}

pub fn Survey.nests(self) -> Int { @in_time.size + @too_late.size }

pub fn Survey.nests_at_risk(self) -> Int { @too_late.size }

// A few words for the badge by the lake's name on the map.
pub fn Survey.badge_text(self) -> Text {
  if @nests_at_risk() > 0 {
    return "{@nests_at_risk().with_noun("nest", "nests")} at risk"
  }

  if @chicks > 0 { return "{@chicks} chicks" }
  if @eggs > 0 { return @nests().with_noun("nest", "nests") }
  if @days_left > 0 { return "{days.in_words(@days_left)} of water" }
  ""
}

// What the viewer might do about it.
pub fn Survey.advice(self) -> Text {
  if @nests_at_risk() > 0 {
    return "The water or its shrimp won't outlast {@nests_at_risk().with_noun("nest", "nests")}. More rain could save them."
  }

  if @nests() > 0 { return "So far, the water looks enough for every nest." }
  if @days_left == 0 {
    return "Nothing but salt, and the eggs of shrimp that are waiting for rain."
  }

  if @days_left < time_for_chicks / hours_per_day + safety_days {
    return "Chicks need 50 days, so only a gambler would nest here."
  }

  if @judging == 0 {
    return "It could last long enough for chicks, if the stilts come soon."
  }

  if @guesses.is_empty() {
    return "The stilts are waiting to see how fast the water falls."
  }

  "The stilts are fattening, and watching the waterline."
}
