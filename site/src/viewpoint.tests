import test_tabs { BrowserTab, wait }
import ./rules/creeks
import ./scene/camera { most_zoom }
import ./scene/pan { Pan }
import ./tabs { open_world, whole_map }

with test_tabs

// Where a lake's name is in the window.
fn place_of(tab: BrowserTab, lake: Lake) -> shading.Vec2 {
  box = tab.bounding_box(lake.title)
  vec2(F32(box.x + box.width / 2.0), F32(box.y))
}

test "an arrow key moves the view" {
  set_time_limit(8m)
  tab = open_world()
  tab.click("Woods")
  wait(2s)
  before = place_of(tab, :woods)
  tab.press("left")
  wait(2s)
  moved = place_of(tab, :woods) - before
  expect moved.x > 20 and moved.y.abs() < 1
}

// The way from the middle of the view to this place, in kilometers, once it's zoomed right in.
fn way_to(tab: BrowserTab, place: shading.Vec2) -> shading.Vec2 {
  km_per_point = Camera { ..whole_map, zoom: most_zoom }.km_per_point()
  name = Pan.dry(:woods).on_ridge(1.5708, 0)
  place - name + (place_of(tab, :woods) - whole_map.window / 2) * km_per_point
}

test "with keys alone, rain can be made at the head of the furthest creek in each direction" {
  set_time_limit(15m)
  (lake, creek) = each((Lake.woods, 0), (Lake.yamma_yamma, 2), (Lake.frome, 2), (Lake.ballard, 0))
  source = creeks.course(lake, creek, 1)
  tab = open_world()
  tab.press("p")
  for _ in 0..5 { tab.press("+") }
  wait(2s)
  for _ in 0..12 {
    way = way_to(tab, source)
    for _ in 0..(way.x.abs() / 130).round().to_int_clamped() {
      tab.press(if way.x > 0 { "right" } else { "left" })
    }

    for _ in 0..(way.y.abs() / 130).round().to_int_clamped() {
      tab.press(if way.y > 0 { "down" } else { "up" })
    }

    wait(1s)
  }

  expect way_to(tab, source).length() < 100

  // The water takes some days to come down the creek.
  for _ in 0..3 { tab.press("r") }
  tab.press("2")
  expect test_tabs.becomes_true(5s, () => tab.has_text(lake.title, "water"))
}

test "the wheel zooms in on a lake's name, as it does on the map around it" {
  set_time_limit(8m)
  tab = open_world()
  wait(400ms)
  (woods, ballard) = (place_of(tab, :woods), place_of(tab, :ballard))
  tab.scroll_by("Woods", 0.0, -300.0)
  wait(400ms)
  expect place_of(tab, :ballard).x < ballard.x - 40
  expect (place_of(tab, :woods) - woods).length() < 10
}
