// The colonies that have nested around a lake, and what became of each nest.
import ./activity { Loss, Nest, Site }
import ./atlas { Lake }
import ./calendar { Hour }

// Each colony takes the next of this many old beach ridges, and then they're used again.
pub const ridges = 5

pub type Fate = in_use | raised(Hour) | abandoned(Hour, Loss)

// The hollow that a nest leaves in the sand.
pub data Scrape { laid: Hour, eggs: Size, estimate: Size, fate: Fate = :in_use }

// `number` counts the colonies at this lake, from 0.
pub data Colony { lake: Lake, number: Size, founded: Hour, scrapes: List<Scrape> = [] }

pub fn Colony.nests_in_use(self) -> Size { @scrapes.count(scrape => scrape.fate is :in_use) }

pub fn Colony.nests_raised(self) -> Size { @scrapes.count(scrape => scrape.fate is :raised(_)) }

pub fn Colony.nests_abandoned(self) -> Size {
  // Each lost nest is counted under exactly one reason.
  claim result == @nests_lost(:lake_dried) + @nests_lost(:shrimp_gave_out)

  @scrapes.count(scrape => scrape.fate is :abandoned(_, _))
}

pub fn Colony.nests_lost(self, loss: Loss) -> Size {
  @scrapes.count(scrape => scrape.fate is :abandoned(_, cause) and cause == loss)
}

pub fn Colony.young_raised(self) -> Int {
  @scrapes.sum(scrape => if scrape.fate is :raised(_) { scrape.eggs } else { 0 })
}

// `colonies` has those whose rings can be seen, oldest first. Any of them may still be going.
// `displaced` is the last to have lost its ring, which can happen in the very hour that it ends.
pub type Shore {
  pub readonly lake: Lake,
  pub readonly colonies: List<Colony> = [],
  pub readonly displaced: Colony? = none,
  pub readonly founded_count: Size = 0,
  pub readonly nests_in_use: Size = 0,
}
  // No ring has more places than the shore has room, and nor have all the rings more nests in use.
  claim every colony in @colonies {
    colony.lake == @lake and 0 < colony.scrapes.size <= @lake.room
  }
  claim @nests_in_use == @colonies.sum(colony => colony.nests_in_use()) <= @lake.room
  // The last five colonies are all there, in order, so no two are drawn on one ridge.
  claim @colonies.size == min(@founded_count, 5)
  claim every at, colony in @colonies { colony.number == @founded_count - @colonies.size + at }

pub fn Shore.new(lake: Lake) -> Shore { Shore { lake } }

// Whether this nest is at its site, with the right date, eggs and estimate.
pub spec fn Shore.is_using(self, nest: Nest) -> Bool {
  nest.lake == @lake and @scrape_at(nest.site) == scrape_of(nest, :in_use)
}

pub spec fn scrape_of(nest: Nest, fate: Fate) -> Scrape {
  Scrape { laid: nest.laid, eggs: nest.eggs, estimate: nest.estimate, fate }
}

// The scrape at this site, if it can be seen.
pub spec fn Shore.scrape_at(self, site: Site) -> Scrape? {
  colony = @colonies.get(site.colony - max(@founded_count - 5, 0)) else return none
  colony.scrapes.get(site.place)
}

// Whether this scrape is there, unless five newer colonies have used up the ridges.
pub spec fn Shore.remembers(self, site: Site, scrape: Scrape) -> Bool {
  @scrape_at(site) == scrape or site.colony < @founded_count - 5
}

// A nest that has turned gold or black stays so.
pub spec fn keeps_its_rings(before: Shore, after: Shore) -> Bool {
  after.founded_count >= before.founded_count and every site: Site {
    if before.scrape_at(site) is some(scrape) and scrape.fate is not :in_use {
      after.remembers(site, scrape)
    }
  }
}

// Whether the newest colony is still going, and has an unused place in its ring.
pub spec fn Shore.can_join_newest(self) -> Bool {
  @colonies.last() is some(newest)
    and newest.scrapes.size < @lake.room
    and newest.scrapes.any(scrape => scrape.fate is :in_use)
}

// A lake is crowded when its nests in use equal its room. The one exception is that it also is when
// it needs a new ring, and the ring that's due still has a nest in use.
pub spec fn Shore.is_crowded(self) -> Bool {
  @nests_in_use == @lake.room
    or (not @can_join_newest()
      and @colonies.size == 5
      and @colonies[0].scrapes.any(scrape => scrape.fate is :in_use))
}

// Where the next nest goes.
pub fn Shore.free_site(self) -> Site? {
  claim (result is none) == @is_crowded()
  claim if result is some(site) {
    @scrape_at(site) is none
      and site.colony == (if @can_join_newest() { @founded_count - 1 } else { @founded_count })
  }

  if @nests_in_use == @lake.room { return none }
  if @colonies.last() is some(newest)
      and newest.scrapes.size < @lake.room
      and newest.nests_in_use() > 0 {
    return Site { colony: newest.number, place: newest.scrapes.size }
  }

  if @colonies.size == ridges and @colonies[0].nests_in_use() > 0 { return none }
  Site { colony: @founded_count, place: 0 }
}

// The first nest founds a colony, which takes over the ridge of the oldest if it has to.
pub fn Shore.add_nest(edit self, nest: Nest) {
  require nest.site == @free_site()
  proved require nest.lake == @lake and nest.site == @free_site()
  claim @lake == old @lake and @is_using(nest) and @nests_in_use == old @nests_in_use + 1
  claim @founded_count == nest.site.colony + 1
  claim @colonies.last()?.founded
    == if nest.site.place == 0 { some(nest.laid) } else { (old @colonies).last()?.founded }

  // It makes no other scrape, and takes away none that's in use.
  claim keeps_its_rings(old self, self)
  claim every site: Site {
    site == nest.site
      or @scrape_at(site) == (old self).scrape_at(site)
      or (@scrape_at(site) is none and (old self).scrape_at(site)?.fate != some(:in_use))
  }

  @nests_in_use += 1
  scrape = Scrape { laid: nest.laid, eggs: nest.eggs, estimate: nest.estimate }
  if nest.site.colony < @founded_count {
    @colonies[@colonies.size - 1].scrapes.push(scrape)
    return
  }

  if @colonies.size == ridges { @displaced = @colonies.remove(0) }
  @colonies.push(Colony {
    lake: @lake,
    number: @founded_count,
    founded: nest.laid,
    scrapes: [scrape],
  })

  @founded_count += 1
}

// A colony is over when its last nest is.
pub fn Shore.end_nest(edit self, nest: Nest, fate: Fate) {
  proved require @is_using(nest) and fate is not :in_use

  // It changes that one scrape, and no other.
  claim @lake == old @lake and @founded_count == old @founded_count
  claim every site: Site {
    @scrape_at(site)
      == if site == nest.site { some(scrape_of(nest, fate)) } else { (old self).scrape_at(site) }
  }

  claim keeps_its_rings(old self, self)
  claim @nests_in_use == old @nests_in_use - 1

  oldest = @founded_count - @colonies.size
  @colonies[nest.site.colony - oldest].scrapes[nest.site.place].fate = fate
  @nests_in_use -= 1
}

pub fn Shore.ridges_used(self) -> Size { min(@founded_count, ridges) }
