// The whole continent, an hour at a time. Nothing gets into it but storms, and the viewer's choice
// of a lake for a pair.
import ./atlas { Lake }
import ./basin
import ./calendar { Hour }
import ./census { Almanac }
import ./colony { Shore }
import ./departures { Departures }
import ./flock { Flock, Water }
import ./flock_laws
import ./forecast
import ./pair { Event, Pair }
import ./shore_laws
import ./storm { Storm }
import ./wetland { Wetland }
import ./world_laws
import ./world_proofs

pub data Tally { young_raised: Int = 0, nests_abandoned: Int = 0 }

// `wetlands` and `shores` have an item for each lake.
pub type World {
  pub readonly now: Hour = 0,
  pub readonly wetlands: List<Wetland>,
  pub readonly shores: List<Shore>,
  pub readonly flock: Flock,
  pub readonly tally: Tally = Tally {},
  pub readonly departures: Departures = Departures(),
  pub readonly almanac: Almanac,
} where wetlands.size == Lake.all.size
  claim every index, wetland in @wetlands { Int(wetland.basin.lake) == index }
  // No stilt is ever at a lake, or on its way to one, before rain has fallen there or on its
  // creeks.
  claim every lake: Lake {
    if flock.has_visitor(@flock.pairs, lake) { @wetlands[Int(lake)].basin.rained > 0 }
  }
  // No pair is at a lake, or on its way to one, before it's 180 days old.
  claim every pair in @flock.pairs {
    pair.activity.place() is :coast(_) or @now - pair.fledged >= 180 * 24
  }
  // No eggs or chicks are ever left on a lake that has dried.
  claim every pair in @flock.pairs {
    if pair.activity is :nesting(nest) { @wetlands[Int(nest.lake)].basin.depth >= 40_000 }
  }
  claim shore_laws.rings_match_pairs(@flock.pairs, @shores)
  // No lake has more pairs on nests than it has room for.
  claim every lake: Lake { shore_laws.pairs_nesting_at(@flock.pairs, lake) <= lake.room }
  // No flight is dated ahead, to begin in an hour that's yet to come.
  claim every pair in @flock.pairs {
    if pair.activity is :flying(flight) { flight.left <= @now }
  }
  // Nor is any departure.
  claim every departure in @departures.recent { departure.hour <= @now }
  claim every pair in @flock.pairs { world_proofs.has_a_possible_past(pair, @now) }
  // The almanac misses no month.
  claim @almanac.is_up_to_date(@now)

pub fn World.new(seed: Int) -> World {
  claim every wetland in result.wetlands { wetland.basin.rained == 0 }
  claim result.tally == Tally { young_raised: 0, nests_abandoned: 0 }
  claim every shore in result.shores { shore.founded_count == 0 }
  claim every pair in result.flock.pairs { pair.sent_to is none }
  claim every month in result.almanac.months { month.is_true_of(result.flock.pairs) }

  founders = Flock(seed)
  World {
    wetlands: Lake.all.map(lake => Wetland(lake)),
    shores: Lake.all.map(lake => Shore(lake)),
    almanac: Almanac(founders.pairs),
    flock: founders,
  }
}

pub fn World.wetland(self, lake: Lake) -> read Wetland { @wetlands[Int(lake)] }

pub fn World.shore(self, lake: Lake) -> read Shore { @shores[Int(lake)] }

// Chooses the next lake that this pair flies to, or with none takes that choice back.
pub fn World.send_pair(edit self, id: Int, choice: Lake?) {
  claim identical(self, World { ..old self, flock: @flock })
  claim flock_laws.sends_just_one(old @flock.pairs, @flock.pairs, id, choice)

  @flock.send_pair(id, choice)
}

// `storms` are those that are raining in this hour. The world is never told of any that are to
// come.
pub fn World.pass_hour(edit self, storms: [Storm]) {
  // Only a storm brings rain, and only to the lakes and creeks that are under it.
  claim every index, wetland in @wetlands {
    wetland.basin.rained == (old @wetlands)[index].basin.rained
      or any storm in storms { storm.can_wet(wetland.basin.lake) }
  }

  claim @now == old @now + 1
  claim every index, after in @wetlands {
    wetland.tells_the_truth((old @wetlands)[index], after, @now)
  }

  claim world_laws.birds_see_the_real_lakes(old self, self)
  claim world_laws.no_pair_knows_too_soon(old self, self)
  claim world_laws.no_pair_strays(old self, self)
  claim world_laws.no_pair_nests_at_a_spilling_lake(old self, self)
  claim world_laws.counts_every_departure(old self, self)
  claim census.is_kept_truly(old @almanac, @almanac, @now, @flock.pairs)

  // The viewer's forecast knows the creeks and the seasons, so it's kept from the birds.
  claim never uses basin.Basin.dries
  claim never uses forecast.Forecast.dries
  claim never uses forecast.Forecast.ending_of

  @now += 1
  mouths = mouths_at_each_lake(@flock.pairs, @now)
  waters = pass_hour_at_lakes(edit @wetlands, @now, storms, mouths)
  news = @wetlands.flat_map(lake => lake.news)
  prove world_laws.are_real_waters(waters, @wetlands, @flock.pairs, @now)
  prove world_laws.is_real_news(news, @wetlands)
  events = @flock.pass_hour(@now, waters, news, edit @shores)
  @tally.add(events)
  @departures.pass_hour(@now, events)
  @almanac.pass_hour(@now, @flock.pairs)

  proof world_proofs.lawful_nests_are_below_the_brim(
    old @flock.pairs,
    @flock.pairs,
    @now,
    waters,
    news,
  )
  proof world_proofs.lawful_flights_follow_news(old @flock.pairs, @flock.pairs, @now, waters, news)
  prove every item in news {
    @now - item.sent < 24 * 24
      and (item.sent == @now or (old @wetlands)[Int(item.lake)].news.has(item))
  }
}

// Returns what each lake then offers the birds that are feeding in it.
fn pass_hour_at_lakes(
  edit wetlands: List<Wetland>,
  now: Hour,
  storms: [Storm],
  mouths: [Size],
) -> List<Water> {
  claim result.size == wetlands.size == old wetlands.size
  claim every index, after in wetlands {
    before = (old wetlands)[index]
    after.basin.lake == before.basin.lake
      and after.basin.rained >= before.basin.rained
      and (after.basin.rained == before.basin.rained
        or any storm in storms { storm.can_wet(after.basin.lake) })
      and wetland.tells_the_truth(before, after, now)
      and (after.basin.spilled == before.basin.spilled or after.basin.is_nearly_full())
      and mouths.get(index) is some(birds)
      and world_laws.is_real_water(result[index], after, birds)
  }

  var waters = List<Water>()
  for index, edit lake in wetlands {
    lake.pass_hour(now, storms)
    waters.push(Water { depth: lake.basin.depth, ration: lake.feed(mouths[index]) })
  }

  waters
}

fn mouths_at_each_lake(pairs: [Pair], now: Hour) -> List<Size> {
  claim result.size == Lake.all.size
  claim every lake: Lake {
    result[Int(lake)] == world_laws.birds_feeding(pairs, lake, now)
  }

  var mouths = List.filled(Lake.all.size, Size(0))
  for pair in pairs {
    if pair.activity.place() is :lake(lake) { mouths[Int(lake)] += pair.activity.mouths(now) }
  }

  mouths
}

fn Tally.add(edit self, events: [Event]) {
  claim @young_raised == old @young_raised + events.sum(flock_laws.young_in)
  claim @nests_abandoned
    == old @nests_abandoned + events.count(event => event is :walked_away(_, _))

  for event in events {
    if event is :raised(nest) { @young_raised += nest.eggs }
    if event is :walked_away(_, _) { @nests_abandoned += 1 }
  }
}
