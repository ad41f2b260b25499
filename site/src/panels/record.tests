import test_tabs { BrowserTab, becomes_true, css, wait }
import ../rules/colony { Fate, Scrape, nest_on }
import ../rules/world {
  World, after_rain_on_kumpupintil, after_the_opening_storm, pass_days, pass_days_under,
  woods_with_three_nests,
}
import ../tabs { fact, open_world, press_rain_here }

const dried = Fate.abandoned(9, :lake_dried)
const starved = Fate.abandoned(9, :shrimp_gave_out)

fn colony_of(fates: [Fate]) -> Colony {
  scrapes = fates.map(fate => Scrape { laid: 0, eggs: 3, estimate: 1440, fate })
  Colony { lake: :frome, number: 0, founded: 0, scrapes }
}

test "a bulletin says how a colony ended" {
  expect beginning(colony_of([:raised(9), :in_use])).full == "The first eggs are laid at Frome."
  expect ending(colony_of([dried])).full
    == "Frome has failed. 1 pair had to walk away because the lake dried."
  expect ending(colony_of([:raised(9), :raised(9)])).full == "6 young stilts have flown from Frome."
  expect ending(colony_of([:raised(9), starved, starved])).full
    == "3 young have flown from Frome, but 2 pairs had to walk away because the shrimp gave out."
  expect ending(colony_of([starved, dried, dried])).full
    == "Frome has failed. 3 pairs had to walk away: 2 because the lake dried, and 1 because the shrimp gave out."
}

test "a bulletin's share of a notice names its lake and says what happened" {
  expect beginning(colony_of([:in_use])).brief == "First eggs at Frome."
  expect ending(colony_of([:raised(9), dried])).brief == "Frome has raised young."
  expect ending(colony_of([starved, dried])).brief == "Frome has failed."
}

test "an entry adds up its colony" {
  expect Entry.of(colony_of([:raised(9), dried, starved, dried, :in_use]))
    == Entry { lake: "Frome", founded: 0, bet: 60, nests: 5, dried: 2, starved: 1, young: 3 }
}

test "after a short rain, Kumpupintil's row and its last notice say why 53 nests were lost" {
  world = after_rain_on_kumpupintil(100)
  [colony] = world.shore(:kumpupintil).colonies else panic("there should be one colony")
  entry = Entry.of(colony)
  expect (entry.nests, entry.dried, entry.starved, entry.young) == (64, 47, 6, 44)
  expect colony.nests_raised() == 11
  expect ending(colony).full
    == "44 young have flown from Kumpupintil, but 53 pairs had to walk away: 47 because the lake dried, and 6 because the shrimp gave out."
}

test "each of two overlapping colonies is announced once as it begins, and once as it ends" {
  var world = woods_with_three_nests(15, 50), town = Crier {}, notices = List<(Int, Text)>()
  for day in 0..60 {
    for bulletin in town.fresh_bulletins(world.shores) { notices.push((day, bulletin.full)) }
    pass_days(edit world, 1)
  }

  expect notices == [
    (0, "The first eggs are laid at Woods."),
    (1, "The first eggs are laid at Woods."),
    (35, "104 young stilts have flown from Woods."),
    (51, "196 young stilts have flown from Woods."),
  ]
}

test "a colony's end is announced even if its ring is taken over at once" {
  var shore = Shore(:woods), town = Crier {}
  nests = List.filled_by(52, _ => nest_on(edit shore, 2))
  for nest in nests[1..] { shore.end_nest(nest, :raised(1207)) }
  for _ in 0..4 {
    shore.end_nest(nest_on(edit shore, 3), :abandoned(1208, :lake_dried))
  }

  // Four colonies have begun and ended since the crier last looked, and one has only begun.
  expect town.fresh_bulletins([shore]).size == 9

  shore.end_nest(nests[0], :raised(1209))
  _ = nest_on(edit shore, 3)
  expect town.fresh_bulletins([shore]).map(bulletin => bulletin.full)
    == ["104 young stilts have flown from Woods.", "The first eggs are laid at Woods."]
  expect town.fresh_bulletins([shore]).is_empty()
}

fn rows_of(tab: BrowserTab) -> List<List<Text>> {
  tab.texts(css("tbody td")).chunks(7).map(row => row.list())
}

test "a lake that's kept full has a row for each colony, and its card counts the nests of them all"
    with test_tabs {
  set_time_limit(8m)
  tab = open_world()
  press_rain_here(tab, [:woods], times: 3)
  tab.click("Fast")
  for _ in 0..11 {
    wait(3s)
    tab.press("r")
  }

  tab.click("Pause")
  in_use = fact(tab, "Nests in use").replace(" of 52", "").to_int()
  tab.click("The colonies")
  rings = rows_of(tab).filter(row => row[0] == "Woods").map(row => row[3])
  expect not tab.overflows_horizontally(css("dialog div:has(> table)"))
  [newest, "52", "52"] = rings else panic("Woods should have three rows")

  // The second colony's last nests are still in use beside the third's.
  expect (newest.to_int() else 52) < (in_use else 0) <= 52
}

test "the opening storm's colony is announced, recorded and counted" with test_tabs {
  set_time_limit(8m)
  tab = open_world()
  tab.click("Wild storms")
  tab.click("The colonies")
  expect tab.is_visible("No pair has nested yet.")
  tab.click("Close")

  tab.click("Fast")
  expect becomes_true(5s, () => tab.is_visible("The first eggs are laid at Kati Thanda."))
  expect becomes_true(
    20s,
    () => tab.has_text(css(".toasts"), "young stilts have flown from Kati Thanda."),
  )
  tab.click("The colonies")
  [lake, _, _, nests, dried_up, hungry, young] =
    tab.texts(css("tbody td")) else panic("there should be one row")
  expect (lake, nests, dried_up, hungry) == ("Kati Thanda", "96", "0", "0")
  expect tab.texts(css(".raised dd")) == [young] and young.to_int() is some(192..=384)
}

test "the table begins with the newest colony, and can be sorted by its nests" with test_tabs {
  set_time_limit(8m)
  tab = open_world()
  tab.press("p")
  press_rain_here(tab, Lake.all)
  tab.click("Fast")
  wait(24s)
  expect becomes_true(2s, () => tab.texts(css(".date")) == ["11 June, year 1"])
  tab.click("Pause")
  tab.click("The colonies")
  rows = rows_of(tab)
  expect rows.size == 6 and rows[0][..4] == ["Kati Thanda", "3 May, year 1", "98", "86"]
  expect rows.map(row => row[1].replace(", year 1", ""))
    == ["3 May", "10 March", "10 March", "10 March", "9 March", "9 March"]

  tab.click("Nests")
  expect rows_of(tab).map(row => row[3]) == ["4", "6", "7", "38", "86", "96"]
}

test "five colonies that begin together each have a notice for three seconds" with test_tabs {
  set_time_limit(8m)
  pause = each(0ms, 200ms, 400ms)
  tab = open_world()
  tab.press("p")
  press_rain_here(tab, Lake.all)
  wait(pause)
  tab.press("3")
  var sightings = List<Text>()
  for _ in 0..50 {
    wait(250ms)
    sightings.extend(tab.texts(css(".toast")))
  }

  // Thirteen looks in a row span three seconds.
  for lake in ["Kati Thanda", "Ballard", "Kumpupintil", "Frome", "Carnegie"] {
    expect sightings.count(notice => notice.contains("The first eggs are laid at {lake}.")) >= 13
  }
}

// What a notice has to say of a colony, and the day on which that became true.
data Debt { lake: Lake, word: Text, day: Int }

// Adds what has happened in this world to `debts`, unless it's already in `known`.
fn note_debts(world: World, day: Int, edit known: Set<(Lake, Int, Text)>, edit debts: List<Debt>) {
  for colony in world.shores.flat_map(shore => shore.colonies) {
    var words: List<Text> = ["eggs"]
    if colony.nests_in_use() == 0 {
      words.push(if colony.nests_raised() > 0 { "young" } else { "failed" })
    }

    for word in words {
      if known.add((colony.lake, colony.number, word)) {
        debts.push(Debt { lake: colony.lake, word, day })
      }
    }
  }
}

// The page's world is mirrored here, a day to each frame and four frames to a second.
test "with all ten lakes kept full, each colony's beginning and end is told once, in time and whole"
    with test_tabs {
  set_time_limit(20m)
  tab = open_world()
  tab.resize(390, 780)
  tab.press("p")
  tab.set_frame_rate(4)
  wait(1s)
  tab.press("3")
  var (world, sky) = after_the_opening_storm(0)
  var known = Set<(Lake, Int, Text)>(), debts = List<Debt>(), showing = List<(Text, Int)>()
  for day in 0..400 {
    if day % 20 == 0 and day < 360 {
      for _ in 0..if day == 0 { 3 } else { 1 } {
        press_rain_here(tab, Lake.all)
        for lake in Lake.all { sky.pour(lake.spot(), 20) }
      }
    }

    wait(250ms)
    pass_days_under(edit world, edit sky, 1)
    note_debts(world, day, edit known, edit debts)

    // The page lists the newest first, and the oldest is the first to go.
    notices = tab.texts(css(".toast")).reversed()
    while showing.size > notices.size or showing.map(seen => seen.0) != notices[..showing.size] {
      expect day - showing.remove(0).1 > 12
    }

    for notice in notices[showing.size..] {
      showing.push((notice, day))
      strip = tab.bounding_box(css(".toasts"))
      expect tab.bounding_boxes(css(".toast"))
        .all(box => strip.y - 0.5 <= box.y <= strip.y + strip.height - box.height + 0.5)
      for sentence in notice.split('.') {
        lake = Lake.all.first_where(lake => sentence.contains(lake.title)) else continue
        paid = debts.find_where(debt => debt.lake == lake and sentence.contains(debt.word))
        _ = debts.remove(paid else panic("this is untrue, or was told before: {sentence}"))
      }
    }

    expect debts.all(debt => day - debt.day < 40)
  }

  expect known.size > 40
    and tab.texts(css(".raised dd")) == [world.tally.young_raised.with_commas()]
}

test "a notice that's kept by the pointer costs no other its three seconds" with test_tabs {
  set_time_limit(8m)
  tab = open_world()
  tab.press("p")
  press_rain_here(tab, Lake.all)
  tab.press("2")
  expect becomes_true(15s, () => tab.count(css(".toast")) > 0)
  var sightings = List<Text>()
  for _ in 0..52 {
    tab.hover(css(".toast", text: tab.texts(css(".toast")).last()))
    sightings.extend(tab.texts(css(".toast")))
    wait(250ms)
  }

  notices = Set.of(sightings).keys()
  expect notices.size == 5 and notices.all(notice => sightings.count(seen => seen == notice) >= 13)
}
