import shading { Vec2 }
import test_tabs { BrowserTab, TestColor, css, open_blank_tab, open_tab, wait }

with test_tabs

const window = vec2(800, 500)

fn open_world() -> BrowserTab {
  tab = open_blank_tab()
  tab.add_gpu()
  tab.resize(800, 500)
  tab.visit("/")
  wait(50ms)
  tab
}

fn color_on_map(tab: BrowserTab, at: Vec2) -> TestColor {
  point = Camera { window }.to_window(at)
  tab.color_at(css("canvas"), point.x, point.y)
}

test "an ocher continent lies in a dark blue sea" {
  set_time_limit(2m)
  tab = open_world()
  (desert, sea) = (color_on_map(tab, vec2(2700, 1200)), color_on_map(tab, vec2(1800, 2800)))
  expect desert.r > 150 and desert.r > desert.g > desert.b
  expect sea.b < 90 and sea.b > sea.g > sea.r
}

test "a browser without a GPU is told so" {
  tab = open_tab("/")
  wait(50ms)
  expect tab.is_visible("This page needs WebGPU.")
}
