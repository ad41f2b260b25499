// A pair's situation and its past, in words.
import ../rules/activity { Flight, Nest, Visit }
import ../rules/atlas { Coast, Lake }
import ../rules/basin { microns_per_mm }
import ../rules/calendar { Hour, hours_per_day }
import ../rules/census
import ../rules/forecast { Ending }
import ../rules/judgment { incubation }
import ../rules/lessons { Outcome, PastVisit }
import ../rules/news { News }
import ../rules/pair { Holdup, Pair }
import ../rules/wetland
import ./days
import ./reasons

pub fn title(pair: Pair) -> Text { "A {census.temperament(pair.optimism).name} pair" }

// What a pair's card says of it.
pub fn entry(pair: Pair, now: Hour, ending_of: fn(Nest) -> Ending) -> Text {
  is_grown = now >= pair.comes_of_age()
  doing = match pair.activity {
    :resting(coast) => on_coast(coast, is_grown and pair.sent_to is none)
    :flying(flight) => in_flight(flight, pair.past_visits)
    :judging(visit) => on_visit(visit)
    :nesting(nest) => on_nest(nest, now, ending_of(nest))
  }

  if is_grown { return doing }
  wait = days.more_in_words(days.until(pair.comes_of_age(), now))
  "{doing} They're too young to breed for {wait}."
}

fn on_coast(coast: Coast, is_free_to_go: Bool) -> Text {
  aside = if is_free_to_go { ", and waiting for news of rain" } else { "" }
  "Feeding at {coast.title}{aside}."
}

fn in_flight(flight: Flight, past_visits: [PastVisit]) -> Text {
  (from, to) = (flight.from.title(), flight.to.title())
  match flight.errand {
    :chasing_rain => "They've had news of a flood at {to}, and are flying there from {from}."
    :first_flight => "They hatched at {from}, and are making their first flight, to {to}."
    :moving_on | :raised_young | :walked_away => after_visit(past_visits[0].outcome, from, to)
  }
}

fn after_visit(outcome: Outcome, from: Str, to: Str) -> Text {
  match outcome {
    :raised(_) => "Their chicks have flown. They're going from {from} to {to}."
    :lost_nest(loss) => "They had to give up their nest at {from}, because {reasons.for_loss(loss)}. They're making for {to}."
    :moved_on(reason) =>
      "{from} wouldn't do, because {reasons.for_moving_on(reason)}. They're flying on to {to}."
  }
}

fn on_visit(visit: Visit) -> Text {
  hours = visit.estimate else return "Watching {visit.lake.title} to see how fast it falls."
  trouble = if visit.doubt is :too_thin {
    "they're too thin to lay yet"
  } else {
    "there aren't enough shrimp yet"
  }

  "They give {visit.lake.title} {days.in_words(hours / hours_per_day)}, but {trouble}."
}

fn on_nest(nest: Nest, now: Hour, ending: Ending) -> Text {
  bet = "They bet that {nest.lake.title} would last {days.in_words(nest.estimate / hours_per_day)}."
  if not nest.has_hatched(now) {
    "{bet} Their {nest.eggs} eggs hatch in {days.in_words(days.until(nest.laid + incubation, now))}."
  } else if ending.raises_young {
    "{bet} Their {nest.eggs} chicks should fly in {days.in_words(days.until(ending.hour, now))}."
  } else {
    "{bet} Their {nest.eggs} chicks won't fly without more rain."
  }
}

// Names the lake that a pair has been sent to, and says why it has yet to set out.
pub fn orders(pair: Pair, lake: Lake, now: Hour, news: [News]) -> Text {
  delay: Text = match pair.activity {
    :resting(_) => waiting_for(pair.holdup(lake, now, news))
    :flying(flight) => "They'll go to {flight.to.title()} first."
    :judging(_) => "They'll make up their minds here first."
    :nesting(_) => "They'll finish this nest and go to the coast first."
  }

  "You've sent them to {lake.title}. {delay}"
}

table waiting_for(holdup: Holdup?) -> Str {
  none                 => "They're ready to set out."
  some(:too_young)     => "They'll wait until they're old enough."
  some(:no_news)       => "They're waiting for fresh news of rain there."
  some(:ignoring_news) => "They're ignoring its news, and waiting for news of deeper water."
  some(:too_thin)      => "They need more fat to get there and on to the sea."
}

// What came of a visit.
pub fn recollection(visit: PastVisit) -> Text {
  outcome = match visit.outcome {
    :raised(young) => "Raised {young} young."
    :lost_nest(loss) => "Lost their nest because {reasons.for_loss(loss)}."
    :moved_on(reason) => "Moved on because {reasons.for_moving_on(reason)}."
  }

  if visit.lesson == 0 { return outcome }
  way = if visit.lesson > 0 { "rose" } else { "fell" }
  "{outcome} Optimism {way} by {visit.lesson.abs().with_noun("point", "points")}."
}

// What news a pair is ignoring, if it's ignoring any.
pub fn news_ignored(pair: Pair, now: Hour) -> Text? {
  letdown = try pair.letdown
  if now >= letdown.wears_off() { return none }
  depths = if letdown.depth < lessons.always_tempting {
    "up to {centimeters(letdown.depth)}"
  } else {
    "under {centimeters(lessons.always_tempting)}"
  }

  wait = days.more_in_words(days.until(letdown.wears_off(), now))
  aside = if letdown.depth < wetland.newsworthy_rise {
    ", though no news is of so little"
  } else {
    ""
  }

  "They're ignoring news of {depths} for {wait}{aside}."
}

// It's rounded down to the millimeter.
fn centimeters(microns: Size) -> Text {
  mm = microns / microns_per_mm
  if mm % 10 == 0 { "{mm / 10} cm" } else { "{mm / 10}.{mm % 10} cm" }
}
