import test_tabs { BrowserTab, becomes_true, css, wait }
import ../tabs { open_world }

with test_tabs

// The top left corner of the one notice that shows, to the nearest pixel.
fn corner_of_notice(tab: BrowserTab) -> (Int, Int) {
  wait(400ms)
  box = tab.bounding_box(css(".toast"))
  (box.x.round().to_int_clamped(), box.y.round().to_int_clamped())
}

test "where a notice goes depends on the window, and on what's open" {
  set_time_limit(8m)
  (width, height, alone, with_card, with_flock, with_record) = each(
    (1280, 800, (928, 742), (16, 155), (16, 155), (448, 6)),
    (960, 600, (618, 491), (16, 155), (16, 155), (288, 6)),
    (667, 375, (6, 123), (16, 113), (16, 113), (142, 6)),
    (390, 780, (6, 123), (6, 6), (6, 14), (6, 6)),
  )
  tab = open_world()
  tab.resize(width, height)
  tab.press("3")
  expect becomes_true(5s, () => tab.is_visible("The first eggs are laid at Kati Thanda."))
  tab.press("p")
  expect corner_of_notice(tab) == alone
  for (key, corner) in [("?", alone), ("b", with_flock), ("c", with_record)] {
    tab.press(key)
    expect corner_of_notice(tab) == corner
    tab.press("escape")
  }

  tab.press_in("Woods", "enter")
  expect corner_of_notice(tab) == with_card
}
