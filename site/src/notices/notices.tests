import test_tabs { BrowserTab, becomes_true, css, wait }
import ../rules/atlas { Lake }
import ../rules/fixtures { after_the_opening_storm, pass_days_under }
import ../rules/world { World }
import ../tabs { open_world, press_rain_here }

with test_tabs

// The top left corner of the one notice that shows, to the nearest pixel.
fn corner_of_notice(tab: BrowserTab) -> (Int, Int) {
  wait(400ms)
  box = tab.bounding_box(css(".toast"))
  (box.x.round().to_int_clamped(), box.y.round().to_int_clamped())
}

test "where a notice goes depends on the window, and on what's open" {
  set_time_limit(8m)
  (width, height, alone, with_card, with_flock, with_record) = each(
    (1280, 800, (928, 742), (16, 155), (16, 155), (448, 6)),
    (960, 600, (618, 491), (16, 155), (16, 155), (288, 6)),
    (667, 375, (6, 123), (16, 113), (16, 113), (142, 6)),
    (390, 780, (6, 123), (6, 6), (6, 14), (6, 6)),
  )
  tab = open_world()
  tab.resize(width, height)
  tab.press("3")
  expect becomes_true(5s, () => tab.is_visible("The first eggs are laid at Kati Thanda."))
  tab.press("p")
  expect corner_of_notice(tab) == alone
  for (key, corner) in [("?", alone), ("b", with_flock), ("c", with_record)] {
    tab.press(key)
    expect corner_of_notice(tab) == corner
    tab.press("escape")
  }

  tab.press_in("Woods", "enter")
  expect corner_of_notice(tab) == with_card
}

test "a notice that's showing moves when a phone is turned" {
  set_time_limit(8m)
  tab = open_world()
  tab.press_in("Woods", "enter")
  tab.press("3")
  expect becomes_true(5s, () => tab.count(css(".toast")) == 1)
  for (width, height, corner) in [(390, 780, (6, 6)), (667, 375, (16, 113)), (390, 780, (6, 6))] {
    tab.resize(width, height)
    expect corner_of_notice(tab) == corner
  }
}

test "a notice times out while the tab is hidden" {
  set_time_limit(8m)
  tab = open_world()
  tab.press("3")
  expect becomes_true(5s, () => tab.count(css(".toast")) == 1)
  tab.hide()
  wait(7s)
  tab.show()
  expect tab.count(css(".toast")) == 0
}

test "five colonies that begin together each have a notice for three seconds" {
  set_time_limit(8m)
  pause = each(0ms, 200ms, 400ms)
  tab = open_world()
  tab.press("p")
  press_rain_here(tab, Lake.all)
  wait(pause)
  tab.press("3")
  var sightings = List<Text>()
  for _ in 0..50 {
    wait(250ms)
    sightings.extend(tab.texts(css(".toast")))
  }

  // Thirteen looks in a row span three seconds.
  for lake in ["Kati Thanda", "Ballard", "Kumpupintil", "Frome", "Carnegie"] {
    expect sightings.count(notice => notice.contains("The first eggs are laid at {lake}.")) >= 13
  }
}

// What a notice has to say of a colony, and the day on which that became true.
data Debt { lake: Lake, word: Text, day: Int }

// Adds what has happened in this world to `debts`, unless it's already in `known`.
fn note_debts(world: World, day: Int, edit known: Set<(Lake, Int, Text)>, edit debts: List<Debt>) {
  for colony in world.shores.flat_map(shore => shore.colonies) {
    var words: List<Text> = ["eggs"]
    if colony.nests_in_use() == 0 {
      words.push(if colony.nests_raised() > 0 { "young" } else { "failed" })
    }

    for word in words {
      if known.add((colony.lake, colony.number, word)) {
        debts.push(Debt { lake: colony.lake, word, day })
      }
    }
  }
}

// The page's world is mirrored here, a day to each frame and four frames to a second.
test "with all ten lakes kept full, each colony's beginning and end is told once, in time and whole" {
  set_time_limit(20m)
  tab = open_world()
  tab.resize(390, 780)
  tab.press("p")
  tab.set_frame_rate(4)
  wait(1s)
  tab.press("3")
  var (world, sky) = after_the_opening_storm(0)
  var known = Set<(Lake, Int, Text)>(), debts = List<Debt>(), showing = List<(Text, Int)>()
  for day in 0..400 {
    if day % 20 == 0 and day < 360 {
      for _ in 0..if day == 0 { 3 } else { 1 } {
        press_rain_here(tab, Lake.all)
        for lake in Lake.all { sky.pour(lake.spot(), 20) }
      }
    }

    wait(250ms)
    pass_days_under(edit world, edit sky, 1)
    note_debts(world, day, edit known, edit debts)

    // The page lists the newest first, and the oldest is the first to go.
    notices = tab.texts(css(".toast")).reversed()
    while showing.size > notices.size or showing.map(seen => seen.0) != notices[..showing.size] {
      expect day - showing.remove(0).1 > 12
    }

    for notice in notices[showing.size..] {
      showing.push((notice, day))
      strip = tab.bounding_box(css(".toasts"))
      expect tab.bounding_boxes(css(".toast"))
        .all(box => strip.y - 0.5 <= box.y <= strip.y + strip.height - box.height + 0.5)
      for sentence in notice.split('.') {
        lake = Lake.all.first_where(lake => sentence.contains(lake.title)) else continue
        paid = debts.find_where(debt => debt.lake == lake and sentence.contains(debt.word))
        _ = debts.remove(paid else panic("this is untrue, or was told before: {sentence}"))
      }
    }

    expect debts.all(debt => day - debt.day < 40)
  }

  expect known.size > 40
    and tab.texts(css(".raised dd")) == [world.tally.young_raised.with_commas()]
}

test "a notice that's kept by the pointer costs no other its three seconds" {
  set_time_limit(8m)
  tab = open_world()
  tab.press("p")
  press_rain_here(tab, Lake.all)
  tab.press("2")
  expect becomes_true(15s, () => tab.count(css(".toast")) > 0)
  var sightings = List<Text>()
  for _ in 0..52 {
    tab.hover(css(".toast", text: tab.texts(css(".toast")).last()))
    sightings.extend(tab.texts(css(".toast")))
    wait(250ms)
  }

  notices = Set.of(sightings).keys()
  expect notices.size == 5 and notices.all(notice => sightings.count(seen => seen == notice) >= 13)
}
