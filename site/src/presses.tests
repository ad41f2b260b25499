import test_tabs { BrowserTab, becomes_true, css, wait }
import ./scene/pan { Pan }
import ./tabs {
  fact, has_made_rain, is_white, look_after, open_on_touch_screen, shift_drag, whole_map,
}

with test_tabs

const amadeus = whole_map.to_window(Pan.dry(:amadeus).center).to_f64()

test "two fingers zoom the map, and make no rain" {
  set_time_limit(8m)
  tab = open_on_touch_screen()
  tab.set_frame_rate(5)
  (canvas, at) = (css("canvas"), amadeus)
  tab.finger_down(canvas, at.x - 10.0, at.y, finger: 1)
  tab.finger_down(canvas, at.x + 10.0, at.y, finger: 2)
  tab.finger_move(canvas, at.x - 60.0, at.y, finger: 1)
  tab.finger_move(canvas, at.x + 60.0, at.y, finger: 2)
  look_after(tab, 1s)

  // The pan has grown over what was desert, and is still dry.
  expect is_white(tab.color_at(canvas, at.x - 70.0, at.y))
    and is_white(tab.color_at(canvas, at.x, at.y))
  expect not tab.has_text("Amadeus", "water")
}

test "a pinch whose fingers land a moment apart leaves the lake dry and the hint up" {
  set_time_limit(8m)
  tab = open_on_touch_screen()
  tab.click("Fast")
  tab.finger_down(css("canvas"), amadeus.x - 10.0, amadeus.y, finger: 1)
  wait(100ms)
  tab.finger_down(css("canvas"), amadeus.x + 10.0, amadeus.y, finger: 2)
  wait(100ms)
  expect not tab.has_text("Amadeus", "water") and tab.has_text("Kati Thanda", "water")
  expect tab.count(css(".hint")) == 1
}

// Something on the page, and a point in the window that's on it.
data Touch { target: Text, x: F64, y: F64 }

const on_pan = Touch { target: css("canvas"), x: 450.0, y: 258.0 }

fn middle_of(tab: BrowserTab, target: Str) -> Touch {
  box = tab.bounding_box(target)
  Touch { target, x: box.x + box.width / 2.0, y: box.y + box.height / 2.0 }
}

fn put_down(tab: BrowserTab, touch: Touch, finger: Int) {
  box = tab.bounding_box(touch.target)
  tab.finger_down(touch.target, touch.x - box.x, touch.y - box.y, finger: finger)
}

// Spreads two fingers by 25 pixels each, holds them for a second, and lifts them. Returns how many
// times further apart they ended up.
fn pinch(tab: BrowserTab, first: Touch, second: Touch, lag: Duration) -> F64 {
  put_down(tab, first, 1)
  wait(lag)
  put_down(tab, second, 2)
  gap = (second.x - first.x).hypot(second.y - first.y)
  (dx, dy) = ((second.x - first.x) * 25.0 / gap, (second.y - first.y) * 25.0 / gap)
  tab.finger_move(css("canvas"), first.x - dx, first.y - dy, finger: 1)
  tab.finger_move(css("canvas"), second.x + dx, second.y + dy, finger: 2)
  wait(1s)
  tab.finger_up(finger: 2)
  tab.finger_up(finger: 1)
  wait(100ms)
  (gap + 50.0) / gap
}

// This grows in step with the zoom.
fn map_width(tab: BrowserTab) -> F64 { middle_of(tab, "Frome").x - middle_of(tab, "Ballard").x }

// Whether Amadeus is dry, the hint is up, wild storms are on and no card is open.
fn is_untouched(tab: BrowserTab) -> Bool {
  not tab.has_text("Amadeus", "water")
    and tab.count(css(".hint")) == 1
    and not has_made_rain(tab)
    and tab.count(css("aside")) == 0
}

test "a pinch with a finger on the name Amadeus zooms in, and makes no rain" {
  set_time_limit(8m)
  tab = open_on_touch_screen()
  (name, carnegie) = (middle_of(tab, "Amadeus"), middle_of(tab, "Carnegie"))
  (first, second, lag) = each((name, on_pan, 0ms), (on_pan, name, 100ms), (name, carnegie, 0ms))
  width = map_width(tab)
  spread = pinch(tab, first, second, lag)
  expect is_untouched(tab)
  expect (map_width(tab) / width).is_near(spread, 0.02)
}

test "a tap on a name opens its lake's card, and makes no rain" {
  set_time_limit(8m)
  tab = open_on_touch_screen()
  tab.tap("Amadeus")
  wait(500ms)
  expect tab.texts(css("aside h2")) == ["Amadeus"]
  expect fact(tab, "Depth") == "0 cm of 120"
}

type Pointer = mouse | finger

// Presses whatever lies at this point of the window.
fn press_at(tab: BrowserTab, pointer: Pointer, x: F64, y: F64, held_for: Duration = 0s) {
  if pointer == :mouse {
    tab.point_at(css("body"), x, y)
    tab.pointer_down()
  } else {
    tab.finger_down(css("body"), x, y)
  }

  wait(held_for)
  if pointer == :mouse { tab.pointer_up() } else { tab.finger_up() }
}

test "a double click or tap on a name opens its card and makes no rain, but a later press does" {
  set_time_limit(8m)
  (pointer, width, height) = each((Pointer.mouse, 1280, 800), (Pointer.finger, 390, 780))
  tab = open_on_touch_screen()
  tab.resize(width, height)
  wait(100ms)
  name = middle_of(tab, "Amadeus")
  press_at(tab, pointer, name.x, name.y)
  wait(200ms)
  press_at(tab, pointer, name.x, name.y)
  wait(1s)
  expect tab.texts(css("aside h2")) == ["Amadeus"]
  expect not has_made_rain(tab) and fact(tab, "Depth") == "0 cm of 120"

  press_at(tab, pointer, name.x, name.y)
  expect has_made_rain(tab)
}

// Zooms in, and drags the map until the name Amadeus is at this point of the window.
fn bring_name_to(tab: BrowserTab, x: F64, y: F64) {
  for key in ["0", "+", "+", "+"] { tab.press(key) }
  wait(2s)
  name = middle_of(tab, "Amadeus")
  shift_drag(tab, (name.x - 80.0, name.y), (x - 80.0, y))
}

test "whatever comes to lie where a name was pressed, a second press there does nothing" {
  set_time_limit(20m)
  pointer = each(Pointer.mouse, Pointer.finger)
  tab = open_on_touch_screen()
  tab.set_frame_rate(5)
  tab.press("3")
  expect becomes_true(5s, () => tab.count(css(".toast")) == 1)
  tab.press("p")

  // A notice moves when a card opens.
  tab.press_in("Amadeus", "enter")
  dismiss = middle_of(tab, css(".toast button"))
  (rain, close) = (middle_of(tab, "Rain here"), middle_of(tab, "Close"))
  for (spot, held_for) in [(dismiss, 0s), (rain, 0s), (rain, 800ms), (close, 0s), (on_pan, 800ms)] {
    bring_name_to(tab, spot.x, spot.y)
    press_at(tab, pointer, spot.x, spot.y)
    wait(200ms)
    press_at(tab, pointer, spot.x, spot.y, held_for: held_for)
    expect tab.texts(css("aside h2")) == ["Amadeus"] and not has_made_rain(tab)
    if spot == dismiss { expect tab.count(css(".toast")) == 1 }
  }
}

test "only a press within half a second and 30 pixels of a click or a tap on a name is ignored" {
  set_time_limit(20m)
  pointer = each(Pointer.mouse, Pointer.finger)
  tab = open_on_touch_screen()
  tab.press("p")
  for (delay, east, north, makes_rain) in [
    (450ms, 20.0, 20.0, false),
    (550ms, 0.0, 0.0, true),
    (200ms, 23.0, 23.0, true),
    (200ms, -29.0, 0.0, false),
  ] {
    name = middle_of(tab, "Woods")
    press_at(tab, pointer, name.x, name.y)
    wait(delay)
    press_at(tab, pointer, name.x + east, name.y - north)
    expect has_made_rain(tab) == makes_rain
    if makes_rain { tab.press("w") }
    tab.press("0")
    wait(1s)
  }
}

test "just after a tap on a name, a pinch from that spot still zooms, and keys still work" {
  set_time_limit(8m)
  is_first = each(true, false)
  tab = open_on_touch_screen()
  spot = Touch { ..middle_of(tab, "Amadeus"), target: css("body") }
  other = Touch { ..spot, x: spot.x - 100.0 }
  width = map_width(tab)

  // This stops the map from gliding, so that it's only the pinch that zooms.
  press_at(tab, :finger, spot.x, spot.y)
  tab.press("0")
  spread = if is_first { pinch(tab, spot, other, 100ms) } else { pinch(tab, other, spot, 100ms) }
  expect is_untouched(tab) and (map_width(tab) / width).is_near(spread, 0.02)

  name = middle_of(tab, "Amadeus")
  for _ in 0..2 { press_at(tab, :mouse, name.x, name.y) }
  tab.press_in("Rain here", "enter")
  expect has_made_rain(tab)
}

test "a finger or the mouse that's dragged off a name by itself does nothing" {
  set_time_limit(8m)
  tab = open_on_touch_screen()
  tab.click("Zoom in")
  wait(2s)
  name = middle_of(tab, "Amadeus")
  put_down(tab, name, 1)
  wait(400ms)
  tab.finger_move(css("canvas"), name.x + 80.0, name.y)
  tab.finger_up()

  tab.hover("Amadeus")
  tab.pointer_down()
  tab.point_at(css("canvas"), name.x + 80.0, name.y)
  tab.pointer_up()
  wait(400ms)
  expect is_untouched(tab) and middle_of(tab, "Amadeus").x.is_near(name.x, 1.0)
}

test "a finger isn't lost when the badge that it's on goes" {
  set_time_limit(8m)
  tab = open_on_touch_screen()
  tab.finger_down(css("canvas"), amadeus.x, amadeus.y)
  expect becomes_true(2s, () => tab.has_text("Amadeus", "water"))
  tab.finger_up()
  put_down(tab, middle_of(tab, css("[aria-label=Amadeus] .lake-badge")), 1)
  tab.set_frame_rate(5)
  tab.press("3")
  expect becomes_true(15s, () => not tab.has_text("Amadeus", "water"))
  toolbar = middle_of(tab, "Slow")
  tab.finger_move(css("canvas"), toolbar.x, toolbar.y)
  tab.finger_up()

  // If it still counted, this would be the second finger of a pinch.
  tab.finger_down(css("canvas"), amadeus.x, amadeus.y, finger: 2)
  expect becomes_true(2s, () => tab.has_text("Amadeus", "water"))
}

// What a finger can land on. Fingers on a panel are for the panel, and don't move the map.
table Surface | is_map: Bool {
  ground      | true
  lake_name   | true
  badge       | true
  masthead    | true
  legend      | true
  toolbar     | false
  card        | false
  notice      | false
}

// The two fingers are given different places, in case they land on the same kind of thing.
fn touch_on(tab: BrowserTab, surface: Surface, finger: Int) -> Touch {
  (name, ground) = if finger == 1 {
    ("Amadeus", on_pan)
  } else {
    ("Frome", Touch { ..on_pan, y: 330.0 })
  }

  match surface {
    :ground => ground
    :lake_name => middle_of(tab, css(".name", text: name))
    :badge => {
      badge = middle_of(tab, css("[aria-label='Kati Thanda'] .lake-badge"))
      Touch { ..badge, x: badge.x + if finger == 1 { -15.0 } else { 15.0 } }
    }
    :masthead => Touch { ..middle_of(tab, css("header")), target: css("canvas") }
    :legend => Touch {
      ..middle_of(tab, css("[aria-label='Key to the map']")),
      target: css("canvas"),
    }
    :toolbar => middle_of(tab, "Slow")
    :card => middle_of(tab, css("aside h2"))
    :notice => middle_of(tab, css(".toast"))
  }
}

test "two fingers zoom the map and do nothing else, wherever on it they land" {
  set_time_limit(20m)
  first = each(Surface.all.filter(surface => surface.is_map))
  tab = open_on_touch_screen()
  expect becomes_true(2s, () => tab.has_text("Kati Thanda", "water"))
  tab.press("p")
  tab.set_frame_rate(5)
  width = map_width(tab)
  for second in Surface.all.filter(surface => surface.is_map) {
    if first == second and first is :masthead | :legend { continue }
    spread = pinch(tab, touch_on(tab, first, 1), touch_on(tab, second, 2), 100ms)
    expect is_untouched(tab)
    expect (map_width(tab) / width).is_near(spread, 0.02)
    tab.press("0")
    wait(1500ms)
  }
}

test "a pinch that has one finger on a panel makes no rain" {
  set_time_limit(20m)
  panel = each(Surface.all.filter(surface => not surface.is_map))
  tab = open_on_touch_screen()
  if panel == :card { tab.click("Woods") }
  if panel == :notice {
    tab.set_frame_rate(5)
    tab.click("Fast")
    expect becomes_true(5s, () => tab.count(css(".toast")) == 1)
    tab.set_frame_rate(20)
  }

  _ = pinch(tab, on_pan, touch_on(tab, panel, 2), 100ms)
  expect not has_made_rain(tab)
  _ = pinch(tab, touch_on(tab, panel, 1), on_pan, 100ms)
  expect not has_made_rain(tab)

  // With those fingers gone, one alone makes rain again.
  tab.finger_down(css("canvas"), 100.0, 300.0)
  tab.finger_up()
  expect has_made_rain(tab)
}

table Maneuver    | makes_rain: Bool {
  click           | true
  held_mouse      | true
  right_click     | false
  tap             | true
  held_finger     | true
  hold_then_pinch | true
  pinch           | false
  canceled_touch  | false
}

fn make(tab: BrowserTab, maneuver: Maneuver) {
  canvas = css("canvas")
  if maneuver is :click | :held_mouse {
    tab.point_at(canvas, amadeus.x, amadeus.y)
    tab.pointer_down()
  } else if maneuver is :right_click {
    tab.right_click(canvas)
  } else {
    tab.finger_down(canvas, amadeus.x, amadeus.y)
  }

  wait(if maneuver is :held_mouse | :held_finger | :hold_then_pinch { 500ms } else { 100ms })
  match maneuver {
    :click => tab.pointer_up()
    :tap => tab.finger_up()
    :hold_then_pinch | :pinch => tab.finger_down(canvas, amadeus.x + 20.0, amadeus.y, finger: 2)
    :canceled_touch => tab.cancel_touch()
    :held_mouse | :held_finger | :right_click => {}
  }
}

test "a gesture wets the lake, ends the hint and stops the wild storms, or does none of them" {
  set_time_limit(20m)
  maneuver = each(Maneuver.all)
  tab = open_on_touch_screen()
  make(tab, maneuver)
  wait(400ms)
  is_hint_gone = tab.count(css(".hint")) == 0
  is_tame = has_made_rain(tab)

  tab.press_in("Amadeus", "enter")
  is_wet = fact(tab, "Depth") != "0 cm of 120"
  expect [is_wet, is_hint_gone, is_tame] == [maneuver.makes_rain; 3]
}
