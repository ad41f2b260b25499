// A pair's situation and its past, in words.
import ../rules/activity { Flight, Nest, Visit }
import ../rules/atlas { Lake }
import ../rules/basin { microns_per_mm }
import ../rules/calendar { Hour, hours_per_day }
import ../rules/census
import ../rules/forecast { Ending }
import ../rules/judgment { incubation }
import ../rules/lessons { Outcome, PastVisit }
import ../rules/news { News }
import ../rules/pair { Holdup, Pair }
import ../rules/wetland
import ./reasons
import ./survey { days_until }

pub fn title(pair: Pair) -> Text { "A {census.temperament(pair.optimism).name} pair" }

// What a pair's card says of it.
pub fn entry(pair: Pair, now: Hour, ending_of: fn(Nest) -> Ending) -> Text {
  doing = situation(pair, now, ending_of)
  if now >= pair.comes_of_age() { return doing }
  wait = days_until(pair.comes_of_age(), now).with_noun("more day", "more days")

  // A young pair isn't waiting for news.
  lead = if pair.activity is :resting(coast) { "Feeding at {coast.title}." } else { doing }
  "{lead} They're too young to breed for {wait}."
}

fn situation(pair: Pair, now: Hour, ending_of: fn(Nest) -> Ending) -> Text {
  match pair.activity {
    :resting(coast) if pair.sent_to is not none => "Feeding at {coast.title}."
    :resting(coast) => "Feeding at {coast.title}, and waiting for news of rain."
    :flying(flight) => in_flight(flight, pair.past_visits)
    :judging(visit) => on_visit(visit)
    :nesting(nest) => on_nest(nest, now, ending_of(nest))
  }
}

fn in_flight(flight: Flight, past_visits: [PastVisit]) -> Text {
  (from, to) = (flight.from.title(), flight.to.title())
  match flight.errand {
    :chasing_rain => "They've had news of a flood at {to}, and are flying there from {from}."
    :moving_on =>
      "{from} wouldn't do, because {why(past_visits[0].outcome)}. They're flying on to {to}."
    :raised_young => "Their chicks have flown. They're going from {from} to {to}."
    :walked_away => "They had to give up their nest at {from}, because {why(past_visits[0].outcome)}. They're making for {to}."
    :first_flight => "They hatched at {from}, and are making their first flight, to {to}."
  }
}

fn on_visit(visit: Visit) -> Text {
  hours = visit.estimate else return "Watching {visit.lake.title} to see how fast it falls."
  trouble = if visit.doubt is :too_thin {
    "they're too thin to lay yet"
  } else {
    "there aren't enough shrimp yet"
  }

  "They give {visit.lake.title} {hours / hours_per_day} days, but {trouble}."
}

fn on_nest(nest: Nest, now: Hour, ending: Ending) -> Text {
  bet = "They bet that {nest.lake.title} would last {nest.estimate / hours_per_day} days."
  if not nest.has_hatched(now) {
    "{bet} Their {nest.eggs} eggs hatch in {days(days_until(nest.laid + incubation, now))}."
  } else if ending.raises_young {
    "{bet} Their {nest.eggs} chicks should fly in {days(days_until(ending.hour, now))}."
  } else {
    "{bet} Their {nest.eggs} chicks won't fly without more rain."
  }
}

fn why(outcome: Outcome) -> Str {
  match outcome {
    :lost_nest(loss) => reasons.for_loss(loss)
    :moved_on(reason) => reasons.for_moving_on(reason)
    :raised(_) => panic("a pair that raised its young needs no reason to leave")
  }
}

// Names the lake that a pair has been sent to, and says why it has yet to set out.
pub fn orders(pair: Pair, lake: Lake, now: Hour, news: [News]) -> Text {
  delay: Text = match pair.activity {
    :resting(_) => waiting_for(pair.holdup(lake, now, news))
    :flying(flight) => "They'll go to {flight.to.title()} first."
    :judging(_) => "They'll make up their minds here first."
    :nesting(_) => "They'll finish this nest and go to the coast first."
  }

  "You've sent them to {lake.title}. {delay}"
}

table waiting_for(holdup: Holdup?) -> Str {
  none                 => "They're ready to set out."
  some(:too_young)     => "They'll wait until they're old enough."
  some(:no_news)       => "They're waiting for fresh news of rain there."
  some(:ignoring_news) => "They're ignoring its news, and waiting for news of deeper water."
  some(:too_thin)      => "They need more fat to get there and on to the sea."
}

// What came of a visit.
pub fn recollection(visit: PastVisit) -> Text {
  outcome = match visit.outcome {
    :raised(young) => "Raised {young} young."
    :lost_nest(_) => "Lost their nest because {why(visit.outcome)}."
    :moved_on(_) => "Moved on because {why(visit.outcome)}."
  }

  if visit.lesson == 0 { return outcome }
  way = if visit.lesson > 0 { "rose" } else { "fell" }
  "{outcome} Optimism {way} by {visit.lesson.abs().with_noun("point", "points")}."
}

// What news a pair is ignoring, if it's ignoring any.
pub fn news_ignored(pair: Pair, now: Hour) -> Text? {
  letdown = try pair.letdown
  if now >= letdown.wears_off() { return none }
  depths = if letdown.depth < lessons.always_tempting {
    "up to {centimeters(letdown.depth)}"
  } else {
    "under {centimeters(lessons.always_tempting)}"
  }

  wait = days_until(letdown.wears_off(), now).with_noun("more day", "more days")
  aside = if letdown.depth < wetland.newsworthy_rise {
    ", though no news is of so little"
  } else {
    ""
  }

  "They're ignoring news of {depths} for {wait}{aside}."
}

// It's rounded down to the millimeter.
fn centimeters(microns: Size) -> Text {
  mm = microns / microns_per_mm
  if mm % 10 == 0 { "{mm / 10} cm" } else { "{mm / 10}.{mm % 10} cm" }
}

fn days(count: Int) -> Text { count.with_noun("day", "days") }
