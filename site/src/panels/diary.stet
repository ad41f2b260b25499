// A pair's situation, in words.
import ../rules/activity { Activity, Flight, Nest, Visit, first_site }
import ../rules/calendar { Hour, hours_per_day }
import ../rules/fat { Reserve }
import ../rules/forecast { Ending }
import ../rules/judgment { Optimism, incubation }
import ../rules/pair { Pair }
import ./survey { days_until }

pub table temperament(optimism: Optimism) -> Str {
  70..=89  => "A wary pair"
  90..=112 => "A steady pair"
  else     => "A bold pair"
}

// What a pair's card says of it.
pub fn entry(pair: Pair, now: Hour, ending_of: fn(Nest) -> Ending) -> Text {
  doing = situation(pair.activity, now, ending_of)
  if now >= pair.comes_of_age() { return doing }
  wait = days_until(pair.comes_of_age(), now).with_noun("more day", "more days")

  // A young pair isn't waiting for news.
  lead = if pair.activity is :resting(coast) { "Feeding at {coast.title}." } else { doing }
  "{lead} They're too young to breed for {wait}."
}

fn situation(activity: Activity, now: Hour, ending_of: fn(Nest) -> Ending) -> Text {
  match activity {
    :resting(coast) => "Feeding at {coast.title}, and waiting for news of rain."
    :flying(flight) => in_flight(flight)
    :judging(visit) => on_visit(visit)
    :nesting(nest) => on_nest(nest, now, ending_of(nest))
  }
}

fn in_flight(flight: Flight) -> Text {
  (from, to) = (flight.from.title(), flight.to.title())
  match flight.errand {
    :chasing_rain => "They've had news of a flood at {to}, and are flying there from {from}."
    :moving_on => "{from} wouldn't do. They're flying on to {to}."
    :raised_young => "Their chicks have flown. They're going from {from} to {to}."
    :walked_away => "They had to give up their nest at {from}, and are making for {to}."
    :first_flight => "They hatched at {from}, and are making their first flight, to {to}."
  }
}

fn on_visit(visit: Visit) -> Text {
  hours = visit.estimate else return "Watching {visit.lake.title} to see how fast it falls."
  trouble = if visit.doubt is :too_thin {
    "they're too thin to lay yet"
  } else {
    "there aren't enough shrimp yet"
  }

  "They give {visit.lake.title} {hours / hours_per_day} days, but {trouble}."
}

fn on_nest(nest: Nest, now: Hour, ending: Ending) -> Text {
  bet = "They bet that {nest.lake.title} would last {nest.estimate / hours_per_day} days."
  if not nest.has_hatched(now) {
    "{bet} Their {nest.eggs} eggs hatch in {days(days_until(nest.laid + incubation, now))}."
  } else if ending.raises_young {
    "{bet} Their {nest.eggs} chicks should fly in {days(days_until(ending.hour, now))}."
  } else {
    "{bet} Their {nest.eggs} chicks won't fly without more rain."
  }
}

fn days(count: Int) -> Text { count.with_noun("day", "days") }

test "a nesting pair's bet and its countdown are told in days" {
  activity =
    Activity.nesting(Nest { lake: :frome, site: first_site, laid: 24, eggs: 3, estimate: 1500 })
  ending = Ending { hour: 24 * 51, raises_young: true }
  expect situation(activity, 24 * 20, _ => ending)
    == "They bet that Frome would last 62 days. Their 3 eggs hatch in 1 day."
  expect situation(activity, 24 * 21, _ => ending)
    == "They bet that Frome would last 62 days. Their 3 chicks should fly in 30 days."
  expect situation(activity, 24 * 21, _ => Ending { ..ending, raises_young: false })
    == "They bet that Frome would last 62 days. Their 3 chicks won't fly without more rain."
}

test "a pair that's waiting says why" {
  visit = Visit { lake: :woods, arrived: 0, looked: 0, depth_seen: 9 }
  expect situation(:judging(visit), 0, _ => panic("it has no nest"))
    == "Watching Woods to see how fast it falls."
  expect situation(
    :judging(Visit { ..visit, estimate: 1440, doubt: :too_thin }),
    0,
    _ => panic("it has no nest"),
  ) == "They give Woods 60 days, but they're too thin to lay yet."
}

test "a young pair counts the days until it can breed, from its first flight on" {
  pair = Pair.on_coast(0, :coorong, 100, 0)
  expect entry(pair, each(179 * 24, 180 * 24 - 1), _ => panic("it has no nest"))
    == "Feeding at the Coorong. They're too young to breed for 1 more day."
  expect entry(pair, 180 * 24, _ => panic("it has no nest"))
    == "Feeding at the Coorong, and waiting for news of rain."

  nest = Nest {
    lake: :frome,
    site: first_site,
    laid: 0,
    eggs: 3,
    estimate: 1500,
    young_fat: Reserve.of(90_000),
  }

  expect entry(Pair.fledge(0, :coorong, 100, nest, 1200), 1201, _ => panic("it has no nest"))
    == "They hatched at Frome, and are making their first flight, to the Coorong. They're too young to breed for 180 more days."
}
