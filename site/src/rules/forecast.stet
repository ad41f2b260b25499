// What will happen at each lake if no more rain falls and no more pairs come. It's found by letting
// copies of the lake and its nesting pairs live on. This is for the viewer, and no bird sees it.
import ./activity { Nest, Site }
import ./atlas { Lake }
import ./calendar { Hour, hours_per_day }
import ./pair { Sight }
import ./world { World }

// How a nest will end, and when.
pub data Ending { hour: Hour, raises_young: Bool }

// `endings` is keyed by the nests' sites.
type Outlook { basis: Basis, dries: Hour, endings: Map<Site, Ending> }

// Looking ahead is too slow for every frame, so an outlook is kept until its lake dries or one of
// these changes. Each new nest changes `colonies` or `in_newest_ring`. Pairs that have yet to make
// up their minds eat shrimp too, so `judging_day` counts while there are any.
data Basis { judging_day: Int?, rained: Size, colonies: Size, in_newest_ring: Size? }

// `outlooks` has an item for each lake.
pub type Forecast { outlooks: List<Outlook> }

pub fn Forecast.of(world: World) -> Forecast {
  Forecast { outlooks: Lake.all.map(lake => Outlook.of(world, lake)) }
}

// Call this whenever the world has moved on.
pub fn Forecast.follow(edit self, world: World) {
  for lake in Lake.all {
    edit outlook = @outlooks[Int(lake)]
    if world.now >= outlook.dries or outlook.basis != Basis.of(world, lake) {
      outlook = Outlook.of(world, lake)
    }
  }
}

// When the lake will next dry. That's the present hour if it's going to stay dry.
pub fn Forecast.dries(self, lake: Lake) -> Hour { @outlooks[Int(lake)].dries }

pub fn Forecast.ending_of(self, nest: Nest) -> Ending {
  @outlooks[Int(nest.lake)].endings.get(nest.site) else panic("the forecast has followed the world")
}

fn Basis.of(world: World, lake: Lake) -> Basis {
  shore = world.shore(lake)
  is_any_pair_judging =
    world.flock.pairs.any(pair => pair.activity is :judging(visit) and visit.lake == lake)
  Basis {
    judging_day: if is_any_pair_judging { world.now / hours_per_day } else { none },
    rained: world.wetland(lake).basin.rained,
    colonies: shore.founded_count,
    in_newest_ring: shore.colonies.last()?.scrapes.size,
  }
}

fn Outlook.of(world: World, lake: Lake) -> Outlook {
  Outlook {
    basis: Basis.of(world, lake),
    dries: world.wetland(lake).basin.dries(world.now),
    endings: endings_at(world, lake),
  }
}

fn endings_at(world: World, lake: Lake) -> Map<Site, Ending> {
  var parents = world.flock.pairs.filter(pair => pair.activity.nest()?.lake == lake)
  var wetland = copy world.wetland(lake), hour = world.now, endings = Map<Site, Ending>()
  while not parents.is_empty() {
    hour += 1
    wetland.pass_hour(hour, [])
    ration = wetland.feed(parents.sum(pair => pair.activity.mouths(hour)))
    sight = Sight { depth: wetland.basin.depth, ration }
    for edit pair in parents {
      match pair.pass_hour(hour, sight, []) {
        some(:raised(nest)) => endings[nest.site] = Ending { hour, raises_young: true }
        some(:walked_away(nest, _)) => endings[nest.site] = Ending { hour, raises_young: false }
        else => {}
      }
    }

    parents.retain(pair => pair.activity is :nesting(_))
  }

  endings
}
