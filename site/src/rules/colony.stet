// The colonies that have nested around a lake, and what became of each nest.
import ./activity { Nest }
import ./atlas { Lake }
import ./calendar { Hour }

// Each colony takes the next of this many old beach ridges, and then they're used again.
pub const ridges = 5

pub type Fate = in_use | raised(Hour) | abandoned(Hour)

// The hollow that a nest leaves in the sand.
pub data Scrape { laid: Hour, eggs: Size, estimate: Size, fate: Fate = :in_use }

// `number` counts the colonies at this lake, from 0.
pub data Colony { lake: Lake, number: Size, founded: Hour, scrapes: List<Scrape> = [] }

pub fn Colony.nests_in_use(self) -> Size { @scrapes.count(scrape => scrape.fate is :in_use) }

pub fn Colony.nests_raised(self) -> Size { @scrapes.count(scrape => scrape.fate is :raised(_)) }

pub fn Colony.nests_abandoned(self) -> Size {
  @scrapes.count(scrape => scrape.fate is :abandoned(_))
}

pub fn Colony.young_raised(self) -> Int {
  @scrapes.sum(scrape => if scrape.fate is :raised(_) { scrape.eggs } else { 0 })
}

// `past` has the finished colonies whose rings can still be seen, oldest first.
pub type Shore {
  pub readonly lake: Lake,
  pub readonly current: Colony? = none,
  pub readonly past: List<Colony> = [],
  founded_count: Size = 0,
}

pub fn Shore.new(lake: Lake) -> Shore { Shore { lake } }

pub fn Shore.free_site(self) -> Size? {
  taken = @current?.scrapes.size else 0
  if taken < @lake.room { taken } else { none }
}

// The first nest founds a colony, which takes over the ridge of the oldest if it has to.
pub fn Shore.add_nest(edit self, nest: Nest) {
  require nest.site == @free_site()

  var colony = @current.take() else @found_colony(nest.laid)
  colony.scrapes.push(Scrape { laid: nest.laid, eggs: nest.eggs, estimate: nest.estimate })
  @current = colony
}

fn Shore.found_colony(edit self, now: Hour) -> Colony {
  if @past.size == ridges { _ = @past.remove(0) }
  @founded_count += 1
  Colony { lake: @lake, number: @founded_count - 1, founded: now }
}

// A colony is over when its last nest is.
pub fn Shore.end_nest(edit self, nest: Nest, fate: Fate) {
  var colony = @current.take() else panic("a nest that's in use has a colony")
  colony.scrapes[nest.site].fate = fate
  if colony.nests_in_use() == 0 { @past.push(colony) } else { @current = colony }
}

pub fn Shore.ridges_used(self) -> Size { min(@founded_count, ridges) }

pub fn Shore.colonies(self) -> List<Colony> {
  if @current is some(colony) { @past + [colony] } else { @past }
}
