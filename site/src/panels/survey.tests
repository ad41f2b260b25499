import ../rules/activity { Flight, Visit, first_site }
import ../rules/fixtures { pass_days, rain, woods_with_three_nests }
import ./diary

const now = 1000

fn survey_of(world: World, lake: Lake) -> Survey { Survey.of(world, Forecast.of(world), lake) }

// Chicks fly at fifty days here, unless the lake has dried by then.
fn lake_with(days_left: Int, activities: [Activity]) -> Survey {
  var survey = Survey { depth_mm: 500, days_left }
  for activity in activities {
    survey.count(activity, now, nest => {
      (flies, dries) = (nest.laid + 50 * 24, now + days_left * 24)
      Ending { hour: min(flies, dries), raises_young: flies < dries }
    })
  }

  survey
}

fn nest(days_ago: Int, eggs: Int) -> Activity {
  :nesting(Nest {
    lake: :frome,
    site: first_site,
    laid: now - days_ago * 24,
    eggs,
    estimate: 60 * 24,
  })
}

test "a survey counts every pair once, and measures its days from now" {
  flight = Flight { from: :coast(:coorong), to: :lake(:frome), left: 990, errand: :chasing_rain }
  visit = Visit { lake: :frome, arrived: 900, looked: now - 48, depth_seen: 1, estimate: 55 * 24 }
  survey = lake_with(40, [:flying(flight), :judging(visit), nest(5, 3), nest(20, 4)])
  expect (survey.on_the_way, survey.judging, survey.eggs, survey.chicks) == (1, 1, 3, 4)
  expect survey.too_late == [45] and survey.in_time == [30] and survey.guesses == [53, 55, 40]
}

test "underfed chicks are expected to fly late" {
  var survey = Survey { depth_mm: 500, days_left: 45 }
  survey.count(nest(40, 2), now, _ => Ending { hour: now + 40 * 24, raises_young: true })
  expect survey.in_time == [40]
}

test "the badge gives the most pressing thing" {
  expect lake_with(0, []).badge_text() == ""
  expect lake_with(1, []).badge_text() == "1 day of water"
  expect lake_with(48, [nest(5, 3), nest(6, 3)]).badge_text() == "2 nests"
  expect lake_with(48, [nest(5, 3), nest(20, 4)]).badge_text() == "4 chicks"
  expect lake_with(45, [nest(5, 3), nest(20, 4)]).badge_text() == "1 nest at risk"
}

test "the advice follows the lake's story" {
  visit = Visit { lake: :frome, arrived: now, looked: now, depth_seen: 1 }
  expect lake_with(0, []).advice().starts_with("Nothing but salt")
  expect lake_with(52, []).advice().contains("only a gambler")
  expect lake_with(53, []).advice().contains("if the stilts come soon")
  expect lake_with(53, [:judging(visit)]).advice().contains("waiting to see")
  expect lake_with(53, [nest(0, 2)]).advice().contains("enough for every nest")
  expect lake_with(50, [nest(0, 2)]).advice().contains("won't outlast 1 nest.")
}

test "while its creeks still run, a survey foretells when its lake will dry, in winter or summer" {
  var world = World(1)
  pass_days(edit world, each(70, 260))
  rain(edit world, :frome, 50)
  forecast = survey_of(world, :frome).days_left
  expect forecast > 20 and survey_of(world, :woods) == Survey { depth_mm: 0, days_left: 0 }

  pass_days(edit world, forecast - 1)
  expect world.wetland(:frome).basin.depth >= 40_000
  pass_days(edit world, 1)
  expect world.wetland(:frome).basin.depth < 40_000
}

test "chicks that will run short of shrimp are at risk before they hatch" {
  var world = World(1)
  rain(edit world, :amadeus, 53)
  pass_days(edit world, 33)
  survey = survey_of(world, :amadeus)
  pass_days(edit world, 50)
  expect world.tally.nests_abandoned == 28
  expect survey.nests_at_risk() == 28
}

test "a survey counts the nests of every ring" {
  var world = woods_with_three_nests(15, 50)
  expect survey_of(world, :woods).nests() == 3
  world.pass_hour([])
  expect survey_of(world, :woods).nests() == 52
  pass_days(edit world, 35)
  expect survey_of(world, :woods).nests() == 49
  expect world.shore(:woods).colonies.map(colony => (colony.nests_raised(), colony.nests_in_use()))
    == [(52, 0), (0, 49)]
}

test "two nests in the first places of two rings each have their own forecast and their own end" {
  var world = woods_with_three_nests(66, 1)
  world.pass_hour([])
  expect survey_of(world, :woods).badge_text() == "1 nest at risk"

  pass_days(edit world, 21)
  forecast = Forecast.of(world)
  (older, newer) = (world.flock.pairs[0], world.flock.pairs[3])
  expect [older, newer].map(pair => pair.activity.nest()?.site.place) == [0, 0]
  expect diary
    .entry(older, world.now, nest => forecast.ending_of(nest))
    .ends_with("should fly in 14 days.")
  expect diary
    .entry(newer, world.now, nest => forecast.ending_of(nest))
    .ends_with("won't fly without more rain.")

  pass_days(edit world, 30)
  expect world.shore(:woods).colonies.map(colony => colony.scrapes[0].fate)
    is [:raised(_), :abandoned(_, _)]
}

// Whether more pairs may yet come to feed or to nest.
fn is_unsettled(world: World, lake: Lake) -> Bool {
  survey = survey_of(world, lake)
  survey.on_the_way + survey.judging > 0 or not world.wetland(lake).news.is_empty()
}

// Shorter storms draw no nests, and longer ones leave none in doubt.
type StormHours = Int where 45 <= it <= 85

test "once a colony has settled, its survey tells what will become of it without rain" (
  lake: Lake,
  dry_days: u8,
  hours: StormHours,
) {
  set_time_limit(4m)
  var world = World(1)
  pass_days(edit world, dry_days)
  rain(edit world, lake, hours)
  while is_unsettled(world, lake) { pass_days(edit world, 1) }
  nests = world.flock.pairs.filter_map(pair => pair.activity.nest()).filter(one => one.lake == lake)
  if nests.is_empty() { return }
  (survey, then) = (survey_of(world, lake), world.now)

  while world.shore(lake).nests_in_use > 0 { pass_days(edit world, 1) }
  var given_up = 0, flights = List<Int>()
  for site in nests.map(one => one.site) {
    match world.shore(lake).colonies[site.colony].scrapes[site.place].fate {
      :raised(hour) => flights.push((hour - then).ceil_div(24))
      else => given_up += 1
    }
  }

  expect survey.nests_at_risk() == given_up
  expect survey.in_time.sorted() == flights.sorted()
}
