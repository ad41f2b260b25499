import test_tabs { BoundingBox, BrowserTab, becomes_true, css, wait }
import ../tabs { open_world, press_rain_here }

with test_tabs

fn is_within(inner: BoundingBox, outer: BoundingBox) -> Bool {
  outer.x <= inner.x
    and outer.y <= inner.y
    and inner.x + inner.width <= outer.x + outer.width
    and inner.y + inner.height <= outer.y + outer.height
}

// Whether all of these are in the window, and none is under one of three notices.
fn are_clear(tab: BrowserTab, selector: Str) -> Bool {
  (boxes, notices) = (tab.bounding_boxes(css(selector)), tab.bounding_boxes(css(".toast")))
  window = tab.bounding_box(css("canvas"))
  expect notices.size == 3 and not boxes.is_empty()
  boxes.all(box => is_within(box, window) and not notices.any(notice => notice.overlaps(box)))
}

// Whether scrolling a card brings the last of these into sight.
fn can_scroll_to(tab: BrowserTab, selector: Str) -> Bool {
  tab.scroll_by(css("aside .body"), 0.0, 2000.0)
  wait(200ms)
  last = tab.bounding_boxes(css(selector)).last() else return false
  is_within(last, tab.bounding_box(css("aside .body")))
}

test "under three notices, the cards, the flock's sheet and the toolbar can all still be used" {
  set_time_limit(8m)
  (width, height) = each((960, 600), (390, 780), (667, 375))
  tab = open_world()
  tab.resize(width, height)
  tab.click("Fast")
  press_rain_here(tab, [:amadeus, :gairdner, :frome])
  wait(1s)
  tab.click("Follow one pair")
  expect becomes_true(15s, () => tab.count(css(".toast", showing: "walk away")) == 3)
  tab.press("p")
  expect are_clear(tab, "aside, aside button") and can_scroll_to(tab, ".visits li")

  // This lake has water, so its card is at its longest.
  tab.press_in("Kati Thanda", "enter")
  expect are_clear(tab, "aside, aside button") and can_scroll_to(tab, ".moved-on .fact")
  chart = tab.bounding_box(css("aside svg[role=img]"))
  expect not tab.bounding_boxes(css("aside dl")).any(facts => facts.overlaps(chart))

  tab.click("The flock")
  wait(400ms)
  if height >= 600 {
    expect are_clear(tab, "nav, dialog .today, dialog svg[role=img], dialog footer button")
  }

  tab.click(css("dialog footer button"))
  expect tab.count(css("dialog")) == 0
}

test "notices that come while \"The colonies\" is open cover none of it, however long its table" {
  set_time_limit(8m)
  (width, height) = each((1280, 800), (960, 600), (390, 780), (667, 375))
  tab = open_world()
  tab.resize(width, height)
  tab.click("Fast")
  press_rain_here(tab, [:amadeus, :gairdner, :frome, :woods, :ballard, :carnegie, :kumpupintil])
  tab.click("The colonies")
  expect tab.count(css(".toast")) == 0
  expect becomes_true(25s, () => tab.count(css(".toast", showing: "walk away")) == 3)
  wait(400ms)
  expect tab.count(css("tbody tr")) >= 6 and are_clear(tab, "dialog")

  // No notice is cut short, and only a very low window has to be scrolled to reach Close.
  strip = tab.bounding_box(css(".toasts"))
  expect tab.bounding_boxes(css(".toast")).all(notice => is_within(notice, strip))
  close = tab.bounding_box(css("dialog footer button"))
  expect height < 600 or is_within(close, tab.bounding_box(css("dialog")))
}
