import ../rules/activity { first_site }
import ../rules/fat { Reserve }
import ../rules/fixtures { a_pair, let_down, nesting_at_frome, sent, watching_frome }
import ../rules/pair { Sight }

test "a nesting pair's bet and its countdown are told in days" {
  nest = Nest { lake: :frome, site: first_site, laid: 24, eggs: 3, estimate: 1500 }
  pair = a_pair(activity: :nesting(nest))
  ending = Ending { hour: 24 * 51, raises_young: true }
  expect entry(pair, 24 * 20, _ => ending)
    == "They bet that Frome would last 62 days. Their 3 eggs hatch in 1 day."
  expect entry(pair, 24 * 21, _ => ending)
    == "They bet that Frome would last 62 days. Their 3 chicks should fly in 30 days."
  expect entry(pair, 24 * 21, _ => Ending { ..ending, raises_young: false })
    == "They bet that Frome would last 62 days. Their 3 chicks won't fly without more rain."
}

test "a pair that's waiting says why" {
  visit = Visit { lake: :woods, arrived: 0, looked: 0, depth_seen: 9 }
  expect entry(a_pair(activity: :judging(visit)), 0, _ => panic("it has no nest"))
    == "Watching Woods to see how fast it falls."
  expect entry(
    a_pair(activity: :judging(Visit { ..visit, estimate: 1440, doubt: :too_thin })),
    0,
    _ => panic("it has no nest"),
  ) == "They give Woods 60 days, but they're too thin to lay yet."
}

test "a young pair counts the days until it can breed, from its first flight on" {
  pair = a_pair(fledged: 0)
  expect entry(pair, each(179 * 24, 180 * 24 - 1), _ => panic("it has no nest"))
    == "Feeding at the Coorong. They're too young to breed for 1 more day."
  expect entry(pair, 180 * 24, _ => panic("it has no nest"))
    == "Feeding at the Coorong, and waiting for news of rain."

  nest = Nest {
    lake: :frome,
    site: first_site,
    laid: 0,
    eggs: 3,
    estimate: 1500,
    young_fat: Reserve.of(90_000),
  }

  young = Pair.fledge(0, :coorong, 100, nest, 1200)
  expect young.past_visits.is_empty() and news_ignored(young, 1201) is none
  expect entry(young, 1201, _ => panic("it has no nest"))
    == "They hatched at Frome, and are making their first flight, to the Coorong. They're too young to breed for 180 more days."
}

test "a pair that's flying on says why, and so does its latest visit" {
  (sight, reason) = each(
    (Sight { depth: 0 }, "the water looked too brief"),
    (Sight { depth: 520_000, ration: 300 }, "the water looked too brief"),
    (Sight { depth: 545_000, ration: 300 }, "the shore was crowded"),
  )
  var pair = watching_frome(95, 550_000)
  _ = pair.pass_hour(0, sight, [])
  expect entry(pair, 0, _ => panic("it has no nest"))
    == "Frome wouldn't do, because {reason}. They're flying on to the Coorong."
  expect pair.past_visits.map(recollection) == ["Moved on because {reason}."]
}

test "a pair that has lost its nest says why, and by how much its optimism really fell" {
  (optimism, depth, reason, lesson) = each(
    (110, 39_000, "the lake dried", " Optimism fell by 15 points."),
    (80, 40_000, "the shrimp gave out", " Optimism fell by 10 points."),
    (71, 0, "the lake dried", " Optimism fell by 1 point."),
    (70, 0, "the lake dried", ""),
  )
  var pair = nesting_at_frome(optimism: optimism)
  _ = pair.pass_hour(480, Sight { depth }, [])
  expect entry(pair, 480, _ => panic("it has no nest"))
    == "They had to give up their nest at Frome, because {reason}. They're making for the Coorong."
  expect pair.past_visits.map(recollection) == ["Lost their nest because {reason}.{lesson}"]
}

test "a pair at 110% that raises young turns from steady to bold" {
  var pair = nesting_at_frome(optimism: 110)
  expect title(pair) == "A steady pair"
  for now in 1..=1200 {
    _ = pair.pass_hour(now, Sight { depth: 900_000, ration: 300 }, [])
  }

  expect title(pair) == "A bold pair"
  expect entry(pair, 1200, _ => panic("it has no nest"))
    == "Their chicks have flown. They're going from Frome to the Coorong."
  expect pair.past_visits.map(recollection) == ["Raised 3 young. Optimism rose by 3 points."]
}

test "a pair says what news it's ignoring, until the hour that it stops" {
  var pair = watching_frome(95, 550_000)
  expect news_ignored(pair, 0) is none
  _ = pair.pass_hour(0, Sight { depth: 520_000, ration: 300 }, [])
  expect news_ignored(pair, 0) == "They're ignoring news of up to 52 cm for 180 more days."
  expect news_ignored(pair, each(179 * 24, 180 * 24 - 1))
    == "They're ignoring news of up to 52 cm for 1 more day."
  expect news_ignored(pair, 180 * 24) is none
}

test "a pair never claims to be ignoring news that it would follow" {
  (depth, words) = each(
    (850_000, "under 80 cm for 180 more days."),
    (800_000, "under 80 cm for 180 more days."),
    (799_999, "up to 79.9 cm for 180 more days."),
    (0, "up to 0 cm for 180 more days, though no news is of so little."),
  )
  var pair = watching_frome(95, 0)
  let_down(edit pair, depth, 0, [])
  expect news_ignored(pair, 0) == "They're ignoring news of {words}"
}

test "a pair that has been sent to a lake names it, and says what it's waiting for" {
  rested = a_pair()
  var wary = copy rested
  let_down(edit wary, 520_000, 0, [])
  _ = wary.pass_hour(56, Sight {}, [])
  flight = Flight { from: :coast(:coorong), to: :lake(:frome), left: 0, errand: :chasing_rain }

  // News from Woods takes 83 hours to reach the Coorong.
  (pair, now, delay) = each(
    (rested, 83, "They're ready to set out."),
    (rested, 82, "They're waiting for fresh news of rain there."),
    (a_pair(fledged: 0), 83, "They'll wait until they're old enough."),
    (wary, 83, "They're ignoring its news, and waiting for news of deeper water."),
    (a_pair(mg: 60_000), 83, "They need more fat to get there and on to the sea."),
    (a_pair(activity: :flying(flight)), 83, "They'll go to Frome first."),
    (watching_frome(95, 550_000), 83, "They'll make up their minds here first."),
    (nesting_at_frome(), 83, "They'll finish this nest and go to the coast first."),
  )
  expect orders(pair, :woods, now, [News { lake: :woods, sent: 0, depth: 500_000 }])
    == "You've sent them to Woods. {delay}"
  expect entry(sent(rested, :woods), now, _ => panic("it has no nest")) == "Feeding at the Coorong."
}
