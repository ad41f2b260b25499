// The colonies that have nested around a lake, and what became of each nest.
import ./activity { Nest }
import ./atlas { Lake }
import ./calendar { Hour }

// Each colony takes the next of this many old beach ridges, and then they're used again.
pub const ridges = 5

pub type Fate = in_use | raised(Hour) | abandoned(Hour)

// The hollow that a nest leaves in the sand.
pub data Scrape { laid: Hour, eggs: Size, estimate: Size, fate: Fate = :in_use }

// `number` counts the colonies at this lake, from 0.
pub data Colony { lake: Lake, number: Size, founded: Hour, scrapes: List<Scrape> = [] }

pub fn Colony.nests_in_use(self) -> Size { @scrapes.count(scrape => scrape.fate is :in_use) }

pub fn Colony.nests_raised(self) -> Size { @scrapes.count(scrape => scrape.fate is :raised(_)) }

pub fn Colony.nests_abandoned(self) -> Size {
  @scrapes.count(scrape => scrape.fate is :abandoned(_))
}

pub fn Colony.young_raised(self) -> Int {
  @scrapes.sum(scrape => if scrape.fate is :raised(_) { scrape.eggs } else { 0 })
}

// `past` has the finished colonies whose rings can still be seen, oldest first.
pub type Shore {
  pub readonly lake: Lake,
  pub readonly current: Colony? = none,
  pub readonly past: List<Colony> = [],
  founded_count: Size = 0,
}
  // A colony is current for just as long as it has a nest in use, and it never outgrows its shore.
  claim if @current is some(colony) {
    colony.lake == @lake
      and colony.scrapes.size <= @lake.room
      and colony.scrapes.any(scrape => scrape.fate is :in_use)
  }
  claim every colony in @past {
    colony.lake == @lake
      and colony.scrapes.size > 0
      and colony.scrapes.all(scrape => scrape.fate is not :in_use)
  }
  // The last five colonies are all there, in order, so no two are drawn on one ridge.
  claim @past.size + (if @current is none { 0 } else { 1 }) == min(@founded_count, 5)
  claim if @current is some(colony) { colony.number == @founded_count - 1 }
  claim every at, colony in @past {
    colony.number == @founded_count - min(@founded_count, 5) + at
  }

pub fn Shore.new(lake: Lake) -> Shore { Shore { lake } }

// Those of the current colony, if there is one.
pub spec fn Shore.scrapes(self) -> [Scrape] {
  if @current is some(colony) { colony.scrapes } else { [] }
}

// Whether the current colony has this nest at its site, with the right date, eggs and estimate.
pub spec fn Shore.is_using(self, nest: Nest) -> Bool {
  nest.lake == @lake and @scrapes().get(nest.site) == scrape_of(nest, :in_use)
}

pub spec fn scrape_of(nest: Nest, fate: Fate) -> Scrape {
  Scrape { laid: nest.laid, eggs: nest.eggs, estimate: nest.estimate, fate }
}

// The scrapes of the newest colony, whether or not it's over.
pub spec fn Shore.newest_scrapes(self) -> [Scrape] {
  if @current is none and @past.last() is some(colony) { colony.scrapes } else { @scrapes() }
}

pub fn Shore.free_site(self) -> Size? {
  taken = @current?.scrapes.size else 0
  if taken < @lake.room { taken } else { none }
}

// The first nest founds a colony, which takes over the ridge of the oldest if it has to.
pub fn Shore.add_nest(edit self, nest: Nest) {
  require nest.site == @free_site()
  proved require nest.lake == @lake and nest.site == @free_site()
  claim @lake == old @lake and @scrapes() == (old self).scrapes() + [scrape_of(nest, :in_use)]
  claim @past == old @past
    or (old @current is none and old @past.size == 5 and @past == (old @past)[1..])

  scrape = Scrape { laid: nest.laid, eggs: nest.eggs, estimate: nest.estimate }
  if edit @current is some(colony) {
    colony.scrapes.push(scrape)
    return
  }

  if @past.size == ridges { _ = @past.remove(0) }
  @current = Colony { lake: @lake, number: @founded_count, founded: nest.laid, scrapes: [scrape] }
  @founded_count += 1
}

// A colony is over when its last nest is.
pub fn Shore.end_nest(edit self, nest: Nest, fate: Fate) {
  proved require @is_using(nest) and fate is not :in_use

  // It changes that one scrape, and no older ring.
  spec before = (old self).scrapes()
  claim @lake == old @lake and @newest_scrapes().size == before.size
  claim every site, scrape in @newest_scrapes() {
    scrape == if site == nest.site { scrape_of(nest, fate) } else { before[site] }
  }

  claim @past.size == old @past.size + (if @current is none { 1 } else { 0 })
  claim @past[..old @past.size] == old @past
  claim @scrapes().count(scrape => scrape.fate is :in_use)
    == before.count(scrape => scrape.fate is :in_use) - 1

  var colony = @current.take() else panic("a nest that's in use has a colony")
  colony.scrapes[nest.site].fate = fate
  if colony.nests_in_use() == 0 { @past.push(colony) } else { @current = colony }
}

pub fn Shore.ridges_used(self) -> Size { min(@founded_count, ridges) }

pub fn Shore.colonies(self) -> List<Colony> {
  if @current is some(colony) { @past + [colony] } else { @past }
}
