// The whole continent, an hour at a time. Storms are the only way that anything gets into it.
import ./atlas { Lake }
import ./calendar { Hour }
import ./colony { Shore }
import ./flock { Flock, Water }
import ./pair { Event }
import ./storm { Storm }
import ./wetland { Wetland }

pub data Tally { young_raised: Int = 0, nests_abandoned: Int = 0 }

// `wetlands` and `shores` have an item for each lake.
pub type World {
  pub readonly now: Hour = 0,
  pub readonly wetlands: List<Wetland>,
  pub readonly shores: List<Shore>,
  pub readonly flock: Flock,
  pub readonly tally: Tally = Tally {},
} where wetlands.size == Lake.all.size
  claim every index, wetland in @wetlands { Int(wetland.basin.lake) == index }
  // No stilt is ever at a lake, or on its way to one, before rain has fallen there or on its
  // creeks.
  claim every lake: Lake {
    if flock.has_visitor(@flock.pairs, lake) { @wetlands[Int(lake)].basin.rained > 0 }
  }

pub fn World.new(seed: Int) -> World {
  claim every wetland in result.wetlands { wetland.basin.rained == 0 }

  World {
    wetlands: Lake.all.map(lake => Wetland(lake)),
    shores: Lake.all.map(lake => Shore(lake)),
    flock: Flock(seed),
  }
}

pub fn World.wetland(self, lake: Lake) -> read Wetland { @wetlands[Int(lake)] }

pub fn World.shore(self, lake: Lake) -> read Shore { @shores[Int(lake)] }

// `storms` are those that are raining in this hour. The world is never told of any that are to
// come.
pub fn World.pass_hour(edit self, storms: [Storm]) {
  claim if storms.is_empty() {
    every index, wetland in @wetlands {
      wetland.basin.rained == (old @wetlands)[index].basin.rained
    }
  }

  @now += 1
  mouths = @mouths_at_each_lake()
  var waters = List<Water>()
  for index, edit wetland in @wetlands {
    wetland.pass_hour(@now, storms)
    waters.push(Water { depth: wetland.basin.depth, ration: wetland.feed(mouths[index]) })
  }

  news = @wetlands.flat_map(wetland => wetland.news)
  for event in @flock.pass_hour(@now, waters, news, edit @shores) { @tally.add(event) }
}

fn World.mouths_at_each_lake(self) -> List<Size> {
  var mouths = List.filled(Lake.all.size, Size(0))
  for pair in @flock.pairs {
    if pair.activity.place() is :lake(lake) { mouths[Int(lake)] += pair.activity.mouths(@now) }
  }

  mouths
}

fn Tally.add(edit self, event: Event) {
  if event is :raised(nest) { @young_raised += nest.eggs }
  if event is :walked_away(_) { @nests_abandoned += 1 }
}
