// The storms in the sky: the one that the viewer holds, those let go, and the wild ones that blow
// in by themselves for someone who would rather watch.
import random
import ./atlas { Lake, Spot }
import ./calendar { hours_per_day }
import ./storm { Storm }

// A storm that holds itself over a lake until its hours have run out.
data Downpour { storm: Storm, hours_left: Int }

pub type Weather {
  pub is_wild: Bool = true,
  in_hand: Storm? = none,
  downpours: List<Downpour> = [],
  fading: List<Storm> = [],
  hours_until_wild: Int = 34 * hours_per_day,
  next_id: Int = 0,
  rng: random.Rng,
}

pub fn Weather.new(seed: Int) -> Weather { Weather { rng: random.new(seed) } }

spec fn Weather.has_storm(self, id: Int) -> Bool {
  @in_hand?.id == id
    or @fading.any(storm => storm.id == id)
    or @downpours.any(downpour => downpour.storm.id == id)
}

pub fn Weather.storms(self) -> List<Storm> {
  claim every id: Int { result.any(storm => storm.id == id) == @has_storm(id) }

  var all = @fading + @downpours.map(downpour => downpour.storm)
  if @in_hand is some(storm) { all.push(storm) }
  all
}

// Starts the viewer's storm, or drags it here. Once they've made one, the weather is theirs alone.
pub fn Weather.hold(edit self, at: Spot) {
  if @in_hand is none { @is_wild = false }
  storm = @in_hand.take() else @new_storm(at)
  @in_hand = Storm { ..storm, at }
}

pub fn Weather.let_go(edit self) {
  storm = @in_hand.take() else return
  @fading.push(Storm { ..storm, is_held: false })
}

pub fn Weather.pour(edit self, at: Spot, hours: Int) {
  @downpours.push(Downpour { storm: @new_storm(at), hours_left: hours })
}

fn Weather.new_storm(edit self, at: Spot) -> Storm {
  @next_id += 1
  Storm { id: @next_id, at, strength: 30 }
}

pub fn Weather.pass_hour(edit self) {
  // Unless wild storms are on, time alone starts no storm, and doesn't switch them on.
  claim @is_wild == old @is_wild
  claim @is_wild or every id: Int { (old self).has_storm(id) or not @has_storm(id) }

  if edit @in_hand is some(storm) { storm.pass_hour() }
  for edit storm in @fading { storm.pass_hour() }
  for edit downpour in @downpours {
    downpour.storm.pass_hour()
    downpour.hours_left -= 1
    if downpour.hours_left <= 0 { @fading.push(Storm { ..downpour.storm, is_held: false }) }
  }

  @downpours.retain(downpour => downpour.hours_left > 0)
  @fading.retain(storm => not storm.is_over())
  if @is_wild { @brew_wild_storm() }
}

// Wild storms come a month or so apart, and many are too small for chicks.
fn Weather.brew_wild_storm(edit self) {
  @hours_until_wild -= 1
  if @hours_until_wild > 0 { return }
  lake = Lake.all[@rng.below(Lake.all.size)]
  @pour(Spot { x: lake.x - @rng.below(90), y: lake.y - @rng.below(90) }, 8 + @rng.below(42))
  @hours_until_wild = (12 + @rng.below(40)) * hours_per_day
}
