// Helpers for the tests that open the page. They open it, use it, read it, and look at its picture.
import shading { Vec2, vec2 }
import test_tabs { BrowserTab, TestColor, css, open_blank_tab, wait }
import ./rules/atlas { Lake }
import ./scene/camera { Camera }

pub const whole_map = Camera { window: vec2(960, 600) }

pub fn open_world() -> BrowserTab {
  tab = open_blank_tab()
  show_world_in(tab)
  tab
}

// Frames come often enough here to tell a tap from a finger that's held.
pub fn open_on_touch_screen() -> BrowserTab {
  tab = open_blank_tab()
  tab.add_touch_screen()
  show_world_in(tab)
  tab.set_frame_rate(20)
  wait(100ms)
  tab
}

// The GPU is slow in a test, so nothing is drawn until `look_after` is called.
fn show_world_in(tab: BrowserTab) {
  tab.add_gpu()
  tab.resize(960, 600)
  tab.set_gpu_drawing(false)
  tab.set_frame_rate(5)
  tab.visit("/")
}

pub fn point_at(tab: BrowserTab, at: Vec2) {
  point = whole_map.to_window(at)
  tab.point_at(css("canvas"), point.x, point.y)
}

pub fn rain_at(tab: BrowserTab, at: Vec2, time: Duration) {
  tab.set_gpu_drawing(false)
  point_at(tab, at)
  tab.pointer_down()
  wait(time)
  tab.pointer_up()
}

// Drags the map from one point of the window to another, by the mouse with Shift held.
pub fn shift_drag(tab: BrowserTab, from: (F64, F64), to: (F64, F64)) {
  tab.key_down("shift")
  tab.point_at(css("canvas"), from.0, from.1)
  tab.pointer_down()
  tab.point_at(css("canvas"), to.0, to.1)
  tab.pointer_up()
  tab.key_up("shift")
}

// Opens each lake's card in turn and presses "Rain here". The last card is left open.
pub fn press_rain_here(tab: BrowserTab, lakes: [Lake], times: Int = 1) {
  for lake in lakes {
    tab.press_in(lake.title, "enter")
    for _ in 0..times { tab.click("Rain here") }
  }
}

// Follows one pair after another, until it finds one whose card has these words.
pub fn follow_until(tab: BrowserTab, words: Str) {
  for _ in 0..3000 {
    tab.press("f")
    if tab.has_text(css("aside"), words) { return }
  }

  panic("no pair's card says: {words}")
}

pub fn are_wild_storms_on(tab: BrowserTab) -> Bool {
  pressed = tab.attribute("Wild storms", "aria-pressed")
  expect pressed == "true" or pressed == "false"
  pressed == "true"
}

// Any rain of the viewer's turns the wild storms off, even while the world is paused.
pub fn has_made_rain(tab: BrowserTab) -> Bool { not are_wild_storms_on(tab) }

// The name and value of each fact on the open card.
pub fn facts(tab: BrowserTab) -> List<(Text, Text)> {
  (names, values) = (tab.texts(css("aside dt")), tab.texts(css("aside dd")))
  List.filled_by(values.size, at => (names[at], values[at]))
}

pub fn fact(tab: BrowserTab, name: Str) -> Text {
  (_, value) = facts(tab).first_where(row => row.0 == name) else panic("the card has no {name}")
  value
}

pub fn look_after(tab: BrowserTab, time: Duration) {
  tab.set_gpu_drawing(false)
  wait(time)
  tab.set_gpu_drawing(true)
  wait(400ms)
}

pub fn color_at(tab: BrowserTab, at: Vec2) -> TestColor {
  point = whole_map.to_window(at)
  tab.color_at(css("canvas"), point.x, point.y)
}

// The colors at eight places on a circle, for things that clouds or birds may partly hide.
pub fn colors_around(tab: BrowserTab, center: Vec2, km: F32) -> List<TestColor> {
  List.filled_by(8, k => color_at(tab, center + shading.direction(F32(k) * 0.785) * km))
}

// The colors of a patch of the picture, at 64 places that are this many pixels apart.
pub fn colors_near(tab: BrowserTab, center: Vec2, apart: F32 = 2) -> List<TestColor> {
  step = whole_map.km_per_point() * apart
  List.filled_by(64, k => color_at(tab, center + (vec2(F32(k % 8), F32(k / 8)) - 3.5) * step))
}

pub fn is_white(color: TestColor) -> Bool { min(color.r, min(color.g, color.b)) > 190 }

pub fn is_blue(color: TestColor) -> Bool { color.b > color.r + 25 and color.b > 130 }

pub fn is_gold(color: TestColor) -> Bool {
  color.r > 215 and color.g > 180 and color.b < color.g - 70
}

pub fn is_dark(color: TestColor) -> Bool { color.r + color.g + color.b < 300 }

pub fn is_ocher(color: TestColor) -> Bool { color.r > color.g + 30 and color.g > color.b + 20 }
