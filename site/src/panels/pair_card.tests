import test_tabs { BrowserTab, css, wait }
import ../tabs {
  are_wild_storms_on, colors_near, fact, facts, follow_until, has_made_rain, is_dark, is_white,
  look_after, open_world, press_rain_here, whole_map,
}

with test_tabs

// A figure from the account of a pair's fat.
fn grams_of(tab: BrowserTab, name: Str) -> F64 {
  fact(tab, name).replace(" g", "").to_float() else panic("{name} should be in grams")
}

// Its home and its optimism tell one pair from most others.
fn whose_card(tab: BrowserTab) -> Text {
  [note] =
    tab.texts(css("aside .note", showing: "They come from")) else panic("no pair's card is open")
  note
}

test "the camera keeps up with a pair, whose flight and eggs come out of its fat" {
  set_time_limit(8m)
  tab = open_world()
  wait(3s)
  tab.click("Follow a pair")
  look_after(tab, 1s)
  expect tab.has_text(css(".situation"), "news of a flood at Kati Thanda")

  // A white bird with black wings is in the middle of the window.
  middle = colors_near(tab, whole_map.center)
  expect middle.count(is_white) >= 5 and middle.count(is_dark) >= 5

  look_after(tab, 15s)
  expect tab.has_text(css(".situation"), "They bet that Kati Thanda would last")
  (flights, eggs) = (grams_of(tab, "Spent on flights"), grams_of(tab, "Spent on eggs"))
  expect facts(tab).size == 5 and flights > 20.0 and [24.0, 36.0, 48.0].has(eggs)
  accounted_for = flights + eggs + grams_of(tab, "Spent on living") + grams_of(tab, "Left")
  expect accounted_for.is_near(grams_of(tab, "Fat eaten in their lives"), 0.25)

  // Once the eggs have hatched, there are cream-colored chicks at the bird's feet.
  tab.click("Zoom in")
  look_after(tab, 27s)
  expect tab.has_text(css(".situation"), "chicks should fly in")
  expect colors_near(tab, whole_map.center, apart: 4)
    .any(color => color.r > 245 and color.g > 235 and 12 < color.g - color.b < 25)
}

test "Follow another picks another, even when only the first few pairs have set out" {
  set_time_limit(8m)
  tab = open_world()
  tab.click("Slow")
  tab.click("Kati Thanda")
  expect test_tabs.becomes_true(20s, () => fact(tab, "Pairs on the way") != "0")
  tab.click("Pause")
  tab.click("Follow one pair")
  for _ in 0..12 {
    before = tab.texts(css("aside"))
    tab.click("Follow another")
    expect tab.texts(css("aside")) != before
  }
}

test "the card of a young pair that the world begins with says how long it has to wait" {
  tab = test_tabs.open_tab("/")
  follow_until(tab, "too young")

  // They fledged seven and a half days apart, and the youngest has 173 days to go.
  waits = List.filled_by(
    23,
    k => "They're too young to breed for {(15 * (k + 1)).ceil_div(2)} more days.",
  )
  expect waits.any(sentence => tab.texts(css(".situation"))[0].ends_with(sentence))
}

test "a pair's card lists its visits newest first, and says what news it's ignoring" {
  set_time_limit(8m)
  tab = open_world()
  tab.click("Fast")
  press_rain_here(tab, [:amadeus, :gairdner, :frome])
  wait(1s)
  tab.click("Follow one pair")
  wait(9s)
  expect tab.has_text(css(".situation"), "They bet that Frome would last 50 days.")
  expect tab.count(css(".visits")) == 0
  expect test_tabs.becomes_true(3s, () => tab.has_text(css(".situation"), "because the lake dried"))
  expect tab.texts(css("aside h2")) == ["A steady pair"] and tab.has_text(css("aside"), "110%")

  // The view is still over Frome. In winter this much rain is enough for their chicks.
  tab.press("r")
  expect test_tabs.becomes_true(15s, () => tab.count(css(".visits li")) == 2)
  expect tab.texts(css("aside h2")) == ["A bold pair"] and tab.count(css(".ignoring")) == 0

  // A smaller top-up tempts them once more, and then the next one doesn't.
  for visits in 3..=4 {
    tab.press("1")
    tabs.rain_at(tab, whole_map.center, 1s)
    tab.press("3")
    expect test_tabs.becomes_true(15s, () => tab.count(css(".visits li")) == visits)
  }

  expect tab.texts(css(".ignoring, .visits p")) == [
    "They're ignoring news of up to 41 cm for 180 more days.",
    "Frome left 22 August, year 1",
    "Moved on because the water looked too brief.",
    "Frome left 13 August, year 1",
    "Lost their nest because the shrimp gave out. Optimism fell by 15 points.",
    "Frome left 18 June, year 1",
    "Raised 4 young. Optimism rose by 3 points.",
    "Frome left 18 April, year 1",
    "Lost their nest because the lake dried. Optimism fell by 15 points.",
  ]
}

test "the card of a pair that has died doesn't call it old" {
  set_time_limit(8m)
  tab = open_world()
  tab.click("Pause")
  tab.click("Wild storms")

  // The oldest pair of all has a year to live.
  follow_until(tab, "Shark Bay, and expect 104%")
  tab.click("Fast")
  wait(91s)
  expect tab.texts(css("aside h2")) == ["A pair that has died"]
  expect not tab.has_text(css("aside"), "old")
  expect not tab.is_visible("Send to a lake")
}

const listed_lakes = css("[role=menuitemradio]")

fn send_to(tab: BrowserTab, lake: Str) {
  tab.click("Send to a lake")
  tab.click(css("[role=menuitemradio]", text: lake))
}

fn orders(tab: BrowserTab) -> List<Text> { tab.texts(css(".orders p")) }

test "a pair waits for its lake while others leave, and sets out for a new choice on Play" {
  set_time_limit(8m)
  (first, last, fare, left) =
    each(("Frome", "Kati Thanda", 27.1, 84.9), ("Kati Thanda", "Frome", 15.25, 96.75))
  tab = open_world()
  tab.click("Pause")
  press_rain_here(tab, [:frome])
  follow_until(tab, "Feeding at the Coorong, and waiting")
  send_to(tab, "Woods")
  tab.click("Play")
  wait(7s)
  tab.click("Pause")
  expect orders(tab) == ["You've sent them to Woods. They're waiting for fresh news of rain there."]

  send_to(tab, first)
  send_to(tab, last)
  wait(2s)
  expect orders(tab) == ["You've sent them to {last}. They're ready to set out."]
  expect tab.texts(css(".situation")) == ["Feeding at the Coorong."]
    and grams_of(tab, "Left") == 112.0

  // At this pace a frame takes just over an hour.
  tab.click("Slow")
  wait(200ms)
  tab.click("Pause")
  expect tab.texts(css(".situation"))
    == ["They've had news of a flood at {last}, and are flying there from the Coorong."]
  expect orders(tab).is_empty()
  expect grams_of(tab, "Spent on flights").is_near(fare, 0.051)
    and grams_of(tab, "Left").is_near(left, 0.051)
  tab.click("Send to a lake")
  expect tab.count(listed_lakes) == 9 and not tab.texts(listed_lakes).has(last)
}

test "a choice is for one pair, and lasts after its card is closed until it's taken back" {
  set_time_limit(4m)
  tab = test_tabs.open_tab("/")
  follow_until(tab, "Shark Bay, and expect 104%")
  tab.click("Send to a lake")
  expect tab.texts(listed_lakes).join(", ")
    == "Amadeus, Ballard, Carnegie, Frome, Gairdner, Kati Thanda, Kumpupintil, Wilkinkarra, Woods, Yamma Yamma"
  tab.press("escape")
  send_to(tab, "Frome")
  tab.click("Close")
  follow_until(tab, "You've sent them to Frome.")
  expect tab.has_text(css("aside"), "Shark Bay, and expect 104%")
  tab.click("Take back")
  expect orders(tab).is_empty() and tab.has_text(css(".situation"), "waiting for news of rain")
}

test "keys alone send a pair and take that back, and in the list they do nothing else" {
  set_time_limit(8m)
  (width, height) = each((960, 600), (390, 780))
  tab = open_world()
  tab.resize(width, height)
  tab.press("p")
  follow_until(tab, "Feeding at the Coorong, and waiting")
  whose = tab.texts(css("aside .note"))
  for _ in 0..20 {
    if not tab.is_focused("Send to a lake") { tab.press("tab") }
  }

  // Each of these letters is also a shortcut, and so are the arrows.
  for (key, lake) in [("f", "Frome"), ("b", "Ballard"), ("c", "Carnegie"), ("w", "Wilkinkarra")] {
    tab.press("enter")
    wait(400ms)
    expect tab.bounding_boxes(listed_lakes)
      .all(box => box.y >= 0.0 and box.y + box.height <= F64(height))
    for pressed in ["down", "left", "right", "up", key, "enter"] { tab.press(pressed) }
    expect tab.has_text(css(".orders"), "You've sent them to {lake}.")
  }

  expect tab.texts(css("aside .note")) == whose and tab.count(css("dialog")) == 0
  expect are_wild_storms_on(tab)
  tab.press("shift+tab")
  tab.press("enter")
  expect orders(tab).is_empty() and tab.is_focused("Send to a lake")
}

test "a press on the map that closes the list makes no rain" {
  set_time_limit(8m)
  tab = open_world()
  tab.click("Follow a pair")
  tab.point_at(css("canvas"), 20.0, 300.0)
  tab.press_in("Send to a lake", "enter")
  expect tab.count(listed_lakes) == 10
  tab.pointer_down()
  wait(400ms)
  tab.pointer_up()
  expect tab.count(listed_lakes) == 0 and not has_made_rain(tab)
  tab.pointer_down()
  tab.pointer_up()
  expect has_made_rain(tab)
}

const find_sent = test_tabs.role(:button, "Follow a sent pair")

test "Follow a sent pair goes round the sent pairs from the last, and is offered only for them" {
  set_time_limit(8m)
  (way, width, height) = each(("pointer", 960, 600), ("touch", 390, 780), ("key", 960, 600))
  tab = open_world()
  tab.resize(width, height)
  tab.press("p")
  tab.press("s")
  expect not tab.is_visible(find_sent) and tab.count(css("aside")) == 0
  for lake in ["Woods", "Frome"] {
    tab.press("f")
    send_to(tab, lake)
  }

  tab.press_in("Amadeus", "enter")
  for (lake, takes_back) in [
    ("Frome", false), ("Woods", false), ("Frome", true), ("Woods", false), ("Woods", true),
  ] {
    match way {
      "pointer" => tab.click(find_sent)
      "touch" => tab.tap(find_sent)
      else => tab.press("s")
    }

    expect tab.has_text(css(".orders"), "You've sent them to {lake}.")
    if takes_back { tab.click("Take back") }
  }

  expect not tab.is_visible(find_sent)
  expect not has_made_rain(tab)
}

test "with Follow a sent pair in it, the toolbar fits the window and is clear of the other panels" {
  set_time_limit(8m)
  tab = open_world()
  tab.press("f")
  send_to(tab, "Woods")
  expect test_tabs.becomes_true(15s, () => tab.count(css(".toast")) > 0)
  for (width, height) in [
    (390, 780), (960, 600), (320, 568), (901, 600), (667, 375), (1180, 700), (1201, 800),
  ] {
    tab.resize(width, height)
    for key in ["s", "0"] {
      tab.press(key)
      toolbar = tab.bounding_box(css("nav"))
      expect tab.is_visible(find_sent) and not tab.overflows_horizontally(css("nav"))
      expect 0.0 <= toolbar.x <= F64(width) - toolbar.width
      panels = tab.bounding_boxes(css("header, aside, main ul, .toast, .hint"))
      expect not panels.any(panel => panel.overlaps(toolbar))
    }
  }
}

test "a sent pair can be found while it waits, flies and nests, until it has left its lake" {
  set_time_limit(8m)
  tab = open_world()
  tab.press("p")
  follow_until(tab, "Feeding at Eighty Mile Beach, and waiting")
  whose = whose_card(tab)
  send_to(tab, "Woods")
  tab.click("Close")
  press_rain_here(tab, [:woods], times: 3)
  tab.press("3")
  for stage in [
    "sent them to Woods", "flood at Woods", "Watching Woods", "bet that Woods", "chicks",
  ] {
    expect test_tabs.becomes_true(8s, () => {
      tab.press("0")
      tab.click(find_sent)
      tab.has_text(css("aside"), stage)
    })

    expect whose_card(tab) == whose
  }

  expect test_tabs.becomes_true(10s, () => not tab.is_visible(find_sent))
  expect tab.has_text(css(".situation"), "Their chicks have flown. They're going from Woods")
}
