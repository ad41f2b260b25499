import test_tabs { BrowserTab, css, wait }
import ./rules/activity { Site }
import ./rules/creeks
import ./scene/camera { most_zoom }
import ./scene/haunts
import ./scene/pan { Pan }
import ./tabs {
  are_wild_storms_on, is_gold, look_after, open_world, press_rain_here, shift_drag, whole_map,
}

with test_tabs

// Where a lake's name is in the window.
fn place_of(tab: BrowserTab, lake: Lake) -> shading.Vec2 {
  box = tab.bounding_box(lake.title)
  vec2(F32(box.x + box.width / 2.0), F32(box.y))
}

test "an arrow key moves the view" {
  set_time_limit(8m)
  tab = open_world()
  tab.click("Woods")
  wait(2s)
  before = place_of(tab, :woods)
  tab.press("left")
  wait(2s)
  moved = place_of(tab, :woods) - before
  expect moved.x > 20 and moved.y.abs() < 1
}

test "a pair's card stays open as the map is zoomed, and closes when it's moved" {
  set_time_limit(8m)
  tab = open_world()
  tab.click("Pause")
  tab.click("Follow a pair")
  tab.scroll_by(css("canvas"), 0.0, -100.0)
  tab.press("-")
  wait(1s)
  expect tab.is_visible("Follow another")
  shift_drag(tab, (300.0, 300.0), (360.0, 300.0))
  expect tab.count(css("aside")) == 0

  tab.click("Follow a pair")
  expect tab.is_visible("Follow another")
  tab.press("left")
  expect tab.count(css("aside")) == 0 and are_wild_storms_on(tab)
}

test "a lake's card stays open as the map is moved, and its name keeps up with a drag" {
  set_time_limit(8m)
  tab = open_world()
  tab.click("Pause")
  tab.click("Woods")
  wait(3s)
  before = place_of(tab, :woods)
  shift_drag(tab, (300.0, 300.0), (360.0, 300.0))
  wait(400ms)
  expect (place_of(tab, :woods) - before - vec2(60, 0)).length() < 0.5
  tab.press("left")
  expect tab.texts(css("aside h2")) == ["Woods"] and are_wild_storms_on(tab)
}

// The way from the middle of the view to this place, in kilometers, once it's zoomed right in.
fn way_to(tab: BrowserTab, place: shading.Vec2) -> shading.Vec2 {
  km_per_point = Camera { ..whole_map, zoom: most_zoom }.km_per_point()
  name = Pan.dry(:woods).on_ridge(1.5708, 0)
  place - name + (place_of(tab, :woods) - whole_map.window / 2) * km_per_point
}

test "with keys alone, rain can be made at the head of the furthest creek in each direction" {
  set_time_limit(15m)
  (lake, creek) = each((Lake.woods, 0), (Lake.yamma_yamma, 2), (Lake.frome, 2), (Lake.ballard, 0))
  source = creeks.course(lake, creek, 1)
  tab = open_world()
  tab.press("p")
  for _ in 0..5 { tab.press("+") }
  wait(2s)
  for _ in 0..12 {
    way = way_to(tab, source)
    for _ in 0..(way.x.abs() / 130).round().to_int_clamped() {
      tab.press(if way.x > 0 { "right" } else { "left" })
    }

    for _ in 0..(way.y.abs() / 130).round().to_int_clamped() {
      tab.press(if way.y > 0 { "down" } else { "up" })
    }

    wait(1s)
  }

  expect way_to(tab, source).length() < 100

  // The water takes some days to come down the creek.
  for _ in 0..3 { tab.press("r") }
  tab.press("2")
  expect test_tabs.becomes_true(5s, () => tab.has_text(lake.title, "water"))
}

test "the wheel zooms in on a lake's name, as it does on the map around it" {
  set_time_limit(8m)
  tab = open_world()
  wait(400ms)
  (woods, ballard) = (place_of(tab, :woods), place_of(tab, :ballard))
  tab.scroll_by("Woods", 0.0, -300.0)
  wait(400ms)
  expect place_of(tab, :ballard).x < ballard.x - 40
  expect (place_of(tab, :woods) - woods).length() < 10
}

// Where each place in this ring is in the window, going by the names of two lakes with no nests.
fn ring_in_window(tab: BrowserTab, lake: Lake, colony: Size) -> List<shading.Vec2> {
  (woods, ballard) = (Pan.dry(:woods).on_ridge(1.5708, 0), Pan.dry(:ballard).on_ridge(1.5708, 0))
  origin = place_of(tab, :woods)
  scale = (place_of(tab, :ballard) - origin).length() / (ballard - woods).length()
  List.filled_by(
    lake.room,
    place => origin + (haunts.nest_site(lake, Site { colony, place }) - woods) * scale,
  )
}

// Whether these places are all in a phone's window, below this line and above the card.
fn are_above_card(tab: BrowserTab, places: [shading.Vec2], top: F64) -> Bool {
  card = tab.bounding_box(css("aside"))
  places.all(at => 3 < at.x < 387 and top + 3.0 < F64(at.y) < card.y - 3.0)
}

test "on a phone, Kumpupintil's nests are all in view above its card, and the legend is gone" {
  set_time_limit(8m)
  tab = open_world()
  tab.resize(390, 780)
  wait(1s)
  expect tab.is_visible("Chasing the rain")
  press_rain_here(tab, [:kumpupintil])
  wait(1s)
  tab.click("Rain here")
  wait(12s)
  ring = ring_in_window(tab, :kumpupintil, 0)
  notices = tab.bounding_box(css(".toasts"))
  expect tab.count(css(".toast")) > 0 and are_above_card(tab, ring, notices.y + notices.height)
  expect not tab.is_visible("Chasing the rain")

  // The picture has them in those places too, as is plain once they've turned gold. A few have a
  // fleck of white shell in the middle.
  tab.click("Fast")
  look_after(tab, 16s)
  colors = ring.map(at => tab.color_at(css("canvas"), at.x, at.y))
  expect colors.all(color => color.r > 215 and color.g > 180) and colors.count(is_gold) > 56
}

test "on a phone, all five rings of every lake fit between three notices and its card" {
  set_time_limit(8m)
  tab = open_world()
  tab.resize(390, 780)
  tab.click("Fast")
  press_rain_here(tab, [:amadeus, :gairdner, :frome])
  expect test_tabs.becomes_true(20s, () => tab.count(css(".toast", showing: "walk away")) == 3)
  tab.press("p")
  wait(400ms)
  bottom = tab.bounding_boxes(css("header, .toast")).map(box => box.y + box.height).max() else 0.0
  expect tab.bounding_boxes(css(".toast")).all(notice => notice.y >= 0.0)
  for lake in Lake.all {
    tab.press_in(lake.title, "enter")
    wait(2s)
    for colony in 0..5 {
      expect are_above_card(tab, ring_in_window(tab, lake, colony), bottom)
    }
  }
}

test "on a phone, R and zooming still go by the lake whose card is open" {
  set_time_limit(8m)
  tab = open_world()
  tab.resize(390, 780)
  tab.press_in("Gairdner", "enter")
  wait(2s)
  before = ring_in_window(tab, :gairdner, 0)
  tab.press("+")
  wait(2s)

  // These two places are on opposite sides of the lake.
  after = ring_in_window(tab, :gairdner, 0)
  expect (after[0].mix(after[26], 0.5) - before[0].mix(before[26], 0.5)).length() < 10
  tab.press("r")
  expect test_tabs.becomes_true(2s, () => tab.has_text("Gairdner", "water"))
}
