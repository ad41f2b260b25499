// The life of a pair of stilts. A pair is told the hour, what it can see where it stands, and the
// news of floods. It's told nothing of storms or creeks.
import ./activity { Activity, Errand, Flight, Loss, Nest, Site, Visit }
import ./atlas { Coast, Lake, Place }
import ./basin { too_shallow }
import ./calendar { Hour, hours_per_day }
import ./fat { Reserve, upkeep }
import ./judgment { Optimism, Reason, look_interval, time_for_chicks }
import ./laws
import ./lessons { Letdown, Outcome, PastVisit }
import ./news { News }
import ./route { Traveler }

// The coast is poorer than a lake in flood, so a pair fattens slowly there, and only this far.
pub const coastal_fat = 112 * fat.mg_per_gram
const coastal_ration = upkeep + 90

// How long a pair waits for a lake's shrimp to multiply.
const patience = 14 * hours_per_day

// How long after it fledged a pair first heads inland.
const breeding_age = 180 * hours_per_day

const visits_remembered = 5

// What a pair can see at a lake. `free_site` is the next place for a nest, if there's one left.
pub data Sight { depth: Size = 0, ration: Size = 0, free_site: Site? = none }

pub type Event = laid(Nest) | raised(Nest) | walked_away(Nest, Loss) | passed_over(Lake, Reason)

// What keeps a pair from setting out for the lake that it has been sent to.
pub type Holdup = too_young | no_news | ignoring_news | too_thin

// `past_visits` has the last five that the pair has finished, newest first.
// `letdown` is the last water that the pair found too brief, however long ago that was.
// `sent_to` is the lake that the viewer has chosen for it, until it sets out.
// `last_left` has the hour at which the pair last left each lake. Older news of it is no news.
pub type Pair {
  pub readonly id: Size,
  pub readonly home: Coast,
  pub readonly optimism: Optimism,
  pub readonly fledged: Hour,
  pub readonly reserve: Reserve,
  pub readonly activity: Activity,
  pub readonly past_visits: List<PastVisit> = [],
  pub readonly letdown: Letdown? = none,
  pub readonly sent_to: Lake? = none,
  last_left: Map<Lake, Hour> = Map(),
}
  // No pair is ever stranded. At a lake, or on the way to one, it has the fat to reach the sea.
  claim if @activity.place() is :lake(lake) { @reserve.left >= fat.fare_to_sea(lake) }

pub fn Pair.on_coast(id: Size, home: Coast, optimism: Optimism, fledged: Hour) -> Pair {
  Pair { id, home, optimism, fledged, reserve: Reserve.of(coastal_fat), activity: :resting(home) }
}

// Two young birds, which fly to the coast on the fat that they put on as chicks.
pub fn Pair.fledge(id: Size, home: Coast, optimism: Optimism, nest: Nest, now: Hour) -> Pair {
  require nest.young_fat.left >= fat.fare_to_sea(nest.lake)
  proved require nest.young_fat.left >= fat.fare_to_sea(nest.lake)
  claim result.activity is :flying(flight)
    and (flight.from, flight.left, flight.errand) == (:lake(nest.lake), now, :first_flight)
    and flight.to is :coast(_)
    and result.reserve.left == nest.young_fat.left - fat.fare(flight.from, flight.to)
  claim result.reserve.eaten == nest.young_fat.eaten
    and result.reserve.on_flights - nest.young_fat.on_flights
      == nest.young_fat.left - result.reserve.left

  var pair = Pair {
    id,
    home,
    optimism,
    fledged: now,
    reserve: nest.young_fat,
    activity: :resting(home),
  }

  pair.fly_to_sea(nest.lake, :first_flight, now)
  pair
}

// The first hour in which the pair is old enough to breed.
pub fn Pair.comes_of_age(self) -> Hour { @fledged + breeding_age }

pub fn Pair.can_be_sent_to(self, lake: Lake) -> Bool { @activity.place() != :lake(lake) }

// Chooses the next lake that the pair flies to, or with none takes that choice back. The lake that
// it's at or bound for can't be chosen.
pub fn Pair.send_to(edit self, choice: Lake?) {
  claim identical(self, (old self).once_sent_to(choice))

  if choice is not some(lake) or @can_be_sent_to(lake) { @sent_to = choice }
}

// Nothing else of the pair changes, so a choice that's taken back leaves no trace.
pub spec fn Pair.once_sent_to(self, choice: Lake?) -> Pair {
  is_refused = choice is some(lake) and @activity.place() == :lake(lake)
  if is_refused { self } else { Pair { ..self, sent_to: choice } }
}

// Only what no pair may ever do holds back one that has been sent to this lake. Unlike a pair that
// chooses for itself, it will go without provisions, and on news from before its last visit.
pub fn Pair.holdup(self, lake: Lake, now: Hour, news: [News]) -> Holdup? {
  if now < @comes_of_age() { return :too_young }
  from = @activity.place()
  heard = news.filter(item => item.lake == lake and item.has_reached(from, now))
  if heard.is_empty() { return :no_news }
  if heard.all(item => @ignores(item, now)) { return :ignoring_news }
  if @reserve.left < fat.fare(from, :lake(lake)) + fat.fare_to_sea(lake) { return :too_thin }
  none
}

pub fn Pair.pass_hour(edit self, now: Hour, sight: Sight, news: [News]) -> Event? {
  claim laws.judging_laws_hold(old self, self, now, sight)
  claim laws.nest_laws_hold(old self, self, now, sight)
  claim laws.fat_laws_hold(old self, self, sight)
  claim laws.flight_laws_hold(old self, self, now)
  claim laws.setting_out_laws_hold(old self, self, now, news)
  claim laws.learning_laws_hold(old self, self, now, sight)

  // The flock is held to these only in part, as `laws.all_hold` explains.
  claim laws.never_nests_hopelessly(old self, self, sight)
  claim laws.takes_a_good_chance(old self, self, now, sight)
  claim laws.moves_on_only_for_a_reason(old self, self, now, sight)
  claim laws.keeps_a_true_diary(old self, self, now, sight)
  claim laws.reports_truly(old self, self, result, now, sight)

  match copy @activity {
    :resting(coast) => @rest(coast, now, news)
    :flying(flight) => if now >= flight.lands() { @land(flight, now, sight) }
    :judging(visit) => return @judge(visit, now, sight, news)
    :nesting(nest) => return @tend(nest, now, sight)
  }

  none
}

fn Pair.rest(edit self, coast: Coast, now: Hour, news: [News]) {
  proved require @activity == :resting(coast)

  @reserve.eat(if @reserve.left < coastal_fat { coastal_ration } else { upkeep })
  @reserve.pay_upkeep()

  // Stilts leave in flocks at dusk, and a third of them are restless on any one evening.
  is_restless = now.floor_mod(3 * hours_per_day) == @id % 3 * hours_per_day + 17 + @id % 4
  if is_restless or @sent_to is not none { _ = @follow_news(:chasing_rain, now, news) }
}

fn Pair.land(edit self, flight: Flight, now: Hour, sight: Sight) {
  proved require @activity == :flying(flight)

  @activity = match flight.to {
    :coast(coast) => :resting(coast)
    :lake(lake) => :judging(Visit { lake, arrived: now, looked: now, depth_seen: sight.depth })
  }
}

fn Pair.judge(edit self, visit: Visit, now: Hour, sight: Sight, news: [News]) -> Event? {
  proved require @activity == :judging(visit)

  lake = visit.lake
  if sight.depth < too_shallow { return @move_on(lake, :water_too_brief, now, sight, news) }
  if not @feed(lake, sight.ration) { return @move_on(lake, :food_scarce, now, sight, news) }
  if now - visit.looked != look_interval { return none }

  prospect = judgment.Prospect {
    estimate: judgment.estimate_life(visit.depth_seen, sight.depth, @optimism),
    ration: sight.ration,
    has_room: sight.free_site is not none,
    spare_fat: @reserve.left - fat.fare_to_sea(lake),
  }

  match judgment.judge(prospect, now - visit.arrived >= patience) {
    :nest(eggs, estimate) => {
      site = sight.free_site else panic("a pair only nests where there's room")
      nest = Nest { lake, site, laid: now, eggs, estimate }
      @reserve.pay_for_eggs(eggs)
      @activity = :nesting(nest)
      :laid(nest)
    }
    :wait(doubt) => {
      @activity = :judging(Visit {
        ..visit,
        looked: now,
        depth_seen: sight.depth,
        estimate: prospect.estimate,
        doubt,
      })

      none
    }
    :move_on(reason) => @move_on(lake, reason, now, sight, news)
  }
}

fn Pair.tend(edit self, take nest: Nest, now: Hour, sight: Sight) -> Event? {
  proved require @activity == :nesting(nest)

  if sight.depth < too_shallow { return @walk_away(nest, :lake_dried, now) }
  if not @feed(nest.lake, sight.ration) or not nest.feed_chicks(now, sight.ration) {
    return @walk_away(nest, :shrimp_gave_out, now)
  }

  if now - nest.laid >= time_for_chicks and nest.young_fat.left >= fat.fare_to_sea(nest.lake) {
    @end_visit(nest.lake, :raised(nest.eggs), now)
    @fly_to_sea(nest.lake, :raised_young, now)
    return :raised(nest)
  }

  @activity = :nesting(nest)
  none
}

fn Pair.walk_away(edit self, nest: Nest, loss: Loss, now: Hour) -> Event {
  proved require @activity.place() == :lake(nest.lake)

  @end_visit(nest.lake, :lost_nest(loss), now)
  @fly_to_sea(nest.lake, :walked_away, now)
  :walked_away(nest, loss)
}

// Returns false if the pair can't stay another hour without burning its fare to the sea.
fn Pair.feed(edit self, lake: Lake, ration: Size) -> Bool {
  proved require @activity.place() == :lake(lake)

  @reserve.eat(ration)
  if @reserve.left - upkeep < fat.fare_to_sea(lake) { return false }
  @reserve.pay_upkeep()
  true
}

fn Pair.move_on(
  edit self,
  lake: Lake,
  reason: Reason,
  now: Hour,
  sight: Sight,
  news: [News],
) -> Event {
  proved require @activity.place() == :lake(lake)

  @end_visit(lake, :moved_on(reason), now)
  if reason is :water_too_brief { @letdown = Letdown { depth: sight.depth, hour: now } }
  if not @follow_news(:moving_on, now, news) { @fly_to_sea(lake, :moving_on, now) }
  :passed_over(lake, reason)
}

fn Pair.end_visit(edit self, lake: Lake, outcome: Outcome, now: Hour) {
  optimism = lessons.optimism_after(@optimism, outcome)
  @past_visits.truncate(visits_remembered - 1)
  @past_visits.insert(0, PastVisit { lake, left: now, outcome, lesson: optimism - @optimism })
  @optimism = optimism
  @last_left[lake] = now
}

// Sets out for a lake, and returns true, if there's one that the pair can go to now.
fn Pair.follow_news(edit self, errand: Errand, now: Hour, news: [News]) -> Bool {
  lake = @next_lake(now, news) else return false
  from = @activity.place()
  @reserve.pay_for_flight(from, :lake(lake))
  @activity = :flying(Flight { from, to: :lake(lake), left: now, errand })
  @sent_to = none
  true
}

// A pair that has been sent to a lake goes there or nowhere. Any other that's old enough goes to
// the best that it has heard of.
fn Pair.next_lake(self, now: Hour, news: [News]) -> Lake? {
  if @sent_to is some(lake) {
    return if @holdup(lake, now, news) is none { lake } else { none }
  }

  if now < @comes_of_age() { return none }
  traveler = Traveler { place: @activity.place(), fat: @reserve.left, whim: @id *% 7919 +% now }
  route.choose_lake(traveler, news.filter(item => @heeds(item, now)), now)
}

fn Pair.heeds(self, item: News, now: Hour) -> Bool {
  if @ignores(item, now) { return false }
  @last_left.get(item.lake) is not some(left) or left < item.sent
}

fn Pair.ignores(self, item: News, now: Hour) -> Bool {
  @letdown is some(letdown) and letdown.rules_out(item, now)
}

fn Pair.fly_to_sea(edit self, lake: Lake, errand: Errand, now: Hour) {
  proved require @reserve.left >= fat.fare_to_sea(lake)

  to = Place.coast(route.choose_coast(lake, @home, @reserve.left))
  @activity = :flying(Flight { from: :lake(lake), to, left: now, errand })
  @reserve.pay_for_flight(:lake(lake), to)
}
