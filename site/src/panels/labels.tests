import test_tabs { BoundingBox, BrowserTab, css, wait }
import ../tabs { open_world }

with test_tabs

fn badge_of(lake: Lake) -> Text { css("[aria-label='{lake.title}'] .headline") }

// Whether this lake's badge shows, all within the window, and overlaps no name and no other badge.
fn is_shown_whole(tab: BrowserTab, lake: Lake) -> Bool {
  (badge, window) = (tab.bounding_box(badge_of(lake)), tab.bounding_box(css("canvas")))
  0.0 <= badge.x <= window.width - badge.width
    and tab.bounding_boxes(css(".name, .headline")).count(box => box.overlaps(badge)) == 1
}

test "on a phone, Gairdner's badge and Kati Thanda's are both shown whole" {
  set_time_limit(8m)
  tab = open_world()
  tab.resize(390, 780)
  tab.click("Fast")
  tab.click("Kati Thanda")
  for _ in 0..8 {
    tab.click("Rain here")
    wait(9s)
  }

  tab.press_in("Gairdner", "enter")
  tab.click("Rain here")
  tab.click("Whole map")
  wait(1s)
  tab.click("Pause")
  wait(2s)
  expect tab.texts(css(".headline")) == ["276 chicks", "38 days of water"]
  expect is_shown_whole(tab, :kati_thanda) and is_shown_whole(tab, :gairdner)
}
