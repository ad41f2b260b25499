import test_tabs { BrowserTab, wait }
import ./tabs { open_world }

with test_tabs

// Where a lake's name is in the window.
fn place_of(tab: BrowserTab, lake: Lake) -> shading.Vec2 {
  box = tab.bounding_box(lake.title)
  vec2(F32(box.x + box.width / 2.0), F32(box.y))
}

test "an arrow key moves the view" {
  set_time_limit(8m)
  tab = open_world()
  tab.click("Woods")
  wait(2s)
  before = place_of(tab, :woods)
  tab.press("left")
  wait(2s)
  moved = place_of(tab, :woods) - before
  expect moved.x > 20 and moved.y.abs() < 1
}
