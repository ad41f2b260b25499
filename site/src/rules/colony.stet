// The colonies that have nested around a lake, and what became of each nest.
import ./activity { Nest, Site }
import ./atlas { Lake }
import ./calendar { Hour }

// Each colony takes the next of this many old beach ridges, and then they're used again.
pub const ridges = 5

pub type Fate = in_use | raised(Hour) | abandoned(Hour)

// The hollow that a nest leaves in the sand.
pub data Scrape { laid: Hour, eggs: Size, estimate: Size, fate: Fate = :in_use }

// `number` counts the colonies at this lake, from 0.
pub data Colony { lake: Lake, number: Size, founded: Hour, scrapes: List<Scrape> = [] }

pub fn Colony.nests_in_use(self) -> Size { @scrapes.count(scrape => scrape.fate is :in_use) }

pub fn Colony.nests_raised(self) -> Size { @scrapes.count(scrape => scrape.fate is :raised(_)) }

pub fn Colony.nests_abandoned(self) -> Size {
  @scrapes.count(scrape => scrape.fate is :abandoned(_))
}

pub fn Colony.young_raised(self) -> Int {
  @scrapes.sum(scrape => if scrape.fate is :raised(_) { scrape.eggs } else { 0 })
}

// `past` has the finished colonies whose rings can still be seen, oldest first.
pub type Shore {
  pub readonly lake: Lake,
  pub readonly current: Colony? = none,
  pub readonly past: List<Colony> = [],
  pub readonly founded_count: Size = 0,
}
  // A colony is current for just as long as it has a nest in use, and it never outgrows its shore.
  claim if @current is some(colony) {
    colony.lake == @lake
      and colony.scrapes.size <= @lake.room
      and colony.scrapes.any(scrape => scrape.fate is :in_use)
  }
  claim every colony in @past {
    colony.lake == @lake
      and colony.scrapes.size > 0
      and colony.scrapes.all(scrape => scrape.fate is not :in_use)
  }
  // The last five colonies are all there, in order, so no two are drawn on one ridge.
  claim @past.size + (if @current is none { 0 } else { 1 }) == min(@founded_count, 5)
  claim if @current is some(colony) { colony.number == @founded_count - 1 }
  claim every at, colony in @past {
    colony.number == @founded_count - min(@founded_count, 5) + at
  }

pub fn Shore.new(lake: Lake) -> Shore { Shore { lake } }

// Those of the current colony, if there is one.
pub spec fn Shore.scrapes(self) -> [Scrape] {
  if @current is some(colony) { colony.scrapes } else { [] }
}

// Whether this nest is at its site, with the right date, eggs and estimate.
pub spec fn Shore.is_using(self, nest: Nest) -> Bool {
  nest.lake == @lake and @scrape_at(nest.site) == scrape_of(nest, :in_use)
}

pub spec fn scrape_of(nest: Nest, fate: Fate) -> Scrape {
  Scrape { laid: nest.laid, eggs: nest.eggs, estimate: nest.estimate, fate }
}

// The scrape at this site, if it can be seen.
pub spec fn Shore.scrape_at(self, site: Site) -> Scrape? {
  if @current is some(newest) and newest.number == site.colony {
    return newest.scrapes.get(site.place)
  }

  colony = @past.get(site.colony - max(@founded_count - 5, 0)) else return none
  colony.scrapes.get(site.place)
}

// Whether this scrape is there, unless five newer colonies have used up the ridges.
pub spec fn Shore.remembers(self, site: Site, scrape: Scrape) -> Bool {
  @scrape_at(site) == scrape or site.colony < @founded_count - 5
}

// A nest that has turned gold or black stays so.
pub spec fn keeps_its_rings(before: Shore, after: Shore) -> Bool {
  after.founded_count >= before.founded_count and every site: Site {
    if before.scrape_at(site) is some(scrape) and scrape.fate is not :in_use {
      after.remembers(site, scrape)
    }
  }
}

pub fn Shore.free_site(self) -> Site? {
  colony = @current else return Site { colony: @founded_count, place: 0 }
  if colony.scrapes.size == @lake.room { return none }
  Site { colony: colony.number, place: colony.scrapes.size }
}

// The first nest founds a colony, which takes over the ridge of the oldest if it has to.
pub fn Shore.add_nest(edit self, nest: Nest) {
  require nest.site == @free_site()
  proved require nest.lake == @lake and nest.site == @free_site()
  claim @lake == old @lake and @scrapes() == (old self).scrapes() + [scrape_of(nest, :in_use)]
  claim keeps_its_rings(old self, self)
  claim @current?.founded == ((old self).current?.founded else nest.laid)
  claim @founded_count == old @founded_count + (if old @current is none { 1 } else { 0 })

  scrape = Scrape { laid: nest.laid, eggs: nest.eggs, estimate: nest.estimate }
  if edit @current is some(colony) {
    colony.scrapes.push(scrape)
    return
  }

  if @past.size == ridges { _ = @past.remove(0) }
  @current = Colony { lake: @lake, number: @founded_count, founded: nest.laid, scrapes: [scrape] }
  @founded_count += 1
}

// A colony is over when its last nest is.
pub fn Shore.end_nest(edit self, nest: Nest, fate: Fate) {
  proved require @is_using(nest) and fate is not :in_use

  // It changes that one scrape, and no other.
  spec before = (old self).scrapes()
  claim @lake == old @lake and @founded_count == old @founded_count
  claim every site: Site {
    @scrape_at(site)
      == if site == nest.site { some(scrape_of(nest, fate)) } else { (old self).scrape_at(site) }
  }

  claim keeps_its_rings(old self, self)
  claim @scrapes().count(scrape => scrape.fate is :in_use)
    == before.count(scrape => scrape.fate is :in_use) - 1

  var colony = @current.take() else panic("a nest that's in use has a colony")
  colony.scrapes[nest.site.place].fate = fate
  if colony.nests_in_use() == 0 { @past.push(colony) } else { @current = colony }
}

pub fn Shore.ridges_used(self) -> Size { min(@founded_count, ridges) }

pub fn Shore.colonies(self) -> List<Colony> {
  if @current is some(colony) { @past + [colony] } else { @past }
}
