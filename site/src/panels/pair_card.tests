import test_tabs { BrowserTab, css, wait }
import ../tabs { colors_near, is_dark, is_white, look_after, open_world, whole_map }

with test_tabs

// Eaten, flights, eggs, living and left.
fn account(tab: BrowserTab) -> List<F64> {
  tab.texts(css("aside dd")).filter_map(text => text.replace(" g", "").to_float())
}

test "the camera keeps up with a pair, whose flight and eggs come out of its fat" {
  set_time_limit(8m)
  tab = open_world()
  wait(3s)
  tab.click("Follow a pair")
  look_after(tab, 1s)
  expect tab.has_text(css(".situation"), "news of a flood at Kati Thanda")

  // A white bird with black wings is in the middle of the window.
  middle = colors_near(tab, whole_map.center)
  expect middle.count(is_white) >= 5 and middle.count(is_dark) >= 5

  look_after(tab, 15s)
  expect tab.has_text(css(".situation"), "They bet that Kati Thanda would last")
  [eaten, flights, eggs, living, left] = account(tab) else panic("there should be five figures")
  expect flights > 20.0 and [24.0, 36.0, 48.0].has(eggs)
  expect (flights + eggs + living + left).is_near(eaten, 0.25)

  // Once the eggs have hatched, there are cream-colored chicks at the bird's feet.
  tab.click("Zoom in")
  look_after(tab, 27s)
  expect tab.has_text(css(".situation"), "chicks should fly in")
  expect colors_near(tab, whole_map.center, apart: 4)
    .any(color => color.r > 245 and color.g > 235 and 12 < color.g - color.b < 25)
}

test "Follow another picks another, even when only the first few pairs have set out" {
  set_time_limit(8m)
  tab = open_world()
  tab.click("Slow")
  tab.click("Kati Thanda")
  expect test_tabs.becomes_true(20s, () => tab.texts(css("aside dd"))[2] != "0")
  tab.click("Pause")
  tab.click("Follow one pair")
  for _ in 0..12 {
    before = tab.texts(css("aside"))
    tab.click("Follow another")
    expect tab.texts(css("aside")) != before
  }
}

test "the card of a young pair that the world begins with says how long it has to wait" {
  tab = test_tabs.open_tab("/")
  tab.click("Follow a pair")
  for _ in 0..100 {
    if not tab.has_text(css(".situation"), "too young") { tab.click("Follow another") }
  }

  // They fledged seven and a half days apart, and the youngest has 173 days to go.
  waits = List.filled_by(
    23,
    k => "They're too young to breed for {(15 * (k + 1)).ceil_div(2)} more days.",
  )
  expect waits.any(sentence => tab.texts(css(".situation"))[0].ends_with(sentence))
}

test "a pair's card lists its visits newest first, and says what news it's ignoring" {
  set_time_limit(8m)
  tab = open_world()
  tab.click("Fast")
  for lake in ["Amadeus", "Gairdner", "Frome"] {
    tab.press_in(lake, "enter")
    tab.click("Rain here")
  }

  wait(1s)
  tab.click("Follow one pair")
  wait(9s)
  expect tab.has_text(css(".situation"), "They bet that Frome would last 50 days.")
  expect tab.count(css(".visits")) == 0
  expect test_tabs.becomes_true(3s, () => tab.has_text(css(".situation"), "because the lake dried"))
  expect tab.texts(css("aside h2")) == ["A steady pair"] and tab.has_text(css("aside"), "110%")

  // The view is still over Frome. In winter this much rain is enough for their chicks.
  tab.press("r")
  expect test_tabs.becomes_true(15s, () => tab.count(css(".visits li")) == 2)
  expect tab.texts(css("aside h2")) == ["A bold pair"] and tab.count(css(".ignoring")) == 0

  // A smaller top-up tempts them once more, and then the next one doesn't.
  for visits in 3..=4 {
    tab.press("1")
    tabs.rain_at(tab, whole_map.center, 1s)
    tab.press("3")
    expect test_tabs.becomes_true(15s, () => tab.count(css(".visits li")) == visits)
  }

  expect tab.texts(css(".ignoring, .visits p")) == [
    "They're ignoring news of up to 41 cm for 180 more days.",
    "Frome left 22 August, year 1",
    "Moved on because the water looked too brief.",
    "Frome left 13 August, year 1",
    "Lost their nest because the shrimp gave out. Optimism fell by 15 points.",
    "Frome left 18 June, year 1",
    "Raised 4 young. Optimism rose by 3 points.",
    "Frome left 18 April, year 1",
    "Lost their nest because the lake dried. Optimism fell by 15 points.",
  ]
}

test "the card of a pair that has died doesn't call it old" {
  set_time_limit(8m)
  tab = open_world()
  tab.click("Pause")
  tab.click("Wild storms")

  // The oldest pair of all has a year to live.
  for _ in 0..2000 {
    if tab.has_text(css("main"), "Shark Bay, and expect 104%") { break }
    tab.press("f")
  }

  tab.click("Fast")
  wait(91s)
  expect tab.texts(css("aside h2")) == ["A pair that has died"]
  expect not tab.has_text(css("aside"), "old")
}
