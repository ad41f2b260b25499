import shading { vec2 }
import test_tabs { BoundingBox, css, wait }
import ../rules/atlas { Coast }
import ../scene/camera { Camera }
import ../scene/haunts
import ../scene/pan { Pan }
import ../tabs { are_wild_storms_on, fact, open_world, rain_at }

with test_tabs

test "a day takes a second, and the pace can be changed" {
  set_time_limit(4m)
  tab = open_world()
  wait(2700ms)
  expect tab.texts(css(".date")) == ["3 March, year 1"]
  expect tab.texts(css("header dd")) == ["240", "0", "0"]

  tab.click("Pause")
  wait(3s)
  expect tab.texts(css(".date")) == ["3 March, year 1"]

  tab.press("3")
  wait(2s)
  expect tab.texts(css(".date")) == ["11 March, year 1"]
  expect tab.attribute("Fast", "aria-pressed") == "true"
}

test "making rain ends the hint and the wild storms, which can be switched back on" {
  set_time_limit(4m)
  tab = open_world()
  expect tab.count(css(".hint")) == 1 and are_wild_storms_on(tab)
  rain_at(tab, vec2(2000, 1200), 400ms)
  expect tab.count(css(".hint")) == 0 and not are_wild_storms_on(tab)
  tab.click("Wild storms")
  expect are_wild_storms_on(tab)
}

test "P pauses at any pace, and then plays at the usual one" {
  tab = test_tabs.open_tab("/")
  tab.click("Fast")
  for pace in ["Pause", "Play"] {
    tab.press("p")
    expect tab.attribute(pace, "aria-pressed") == "true"
  }
}

test "a storm that's held while paused ends the hint and the wild storms, but no rain falls" {
  set_time_limit(4m)
  tab = open_world()
  tab.click("Pause")
  date = tab.texts(css(".date"))
  rain_at(tab, Pan.dry(:amadeus).center, 2s)
  expect tab.count(css(".hint")) == 0 and not are_wild_storms_on(tab)
  tab.click("Amadeus")
  expect tab.texts(css(".date")) == date and fact(tab, "Depth") == "0 cm of 120"
}

test "the hint covers no coast's birds, no lake's name and no other panel" {
  set_time_limit(4m)
  (width, height) = each((1280, 800), (960, 600), (667, 375), (390, 780))
  tab = open_world()
  tab.resize(width, height)
  wait(400ms)
  hint = tab.bounding_box(css(".hint"))
  expect not tab.bounding_boxes(css(".label, header, nav, main ul")).any(box => box.overlaps(hint))

  // From this far away a stilt stands about 100 km tall, and strays a little from its roost.
  camera = Camera { window: vec2(F32(width), F32(height)) }
  km = 1.0 / F64(camera.km_per_point())
  for coast in Coast.all {
    for pair in 0..240 {
      at = camera.to_window(haunts.roost(coast, pair) - vec2(70, 120))
      bird = BoundingBox { x: F64(at.x), y: F64(at.y), width: 140.0 * km, height: 145.0 * km }
      expect not hint.overlaps(bird)
    }
  }
}

test "the field guide opens by its key, and lists the others" {
  tab = test_tabs.open_tab("/")
  tab.press("?")
  expect tab.has_text(css("dialog"), "Chicks need 50 days.")
  expect tab.has_text(css("dialog"), "Send a pair to a lake, from its card.")
  expect tab.has_text(css("dl.shortcuts"), "Follow a pair")
  expect tab.has_text(css("dl.shortcuts"), "Follow a sent pair")
  tab.click("Close")
  expect tab.count(css("dialog")) == 0
}

test "in a short window, the field guide opens at its top" {
  tab = test_tabs.open_tab("/")
  tab.resize(960, 600)
  tab.press("?")
  wait(400ms)
  expect tab.bounding_box(css("dialog h2")).y > tab.bounding_box(css("dialog")).y
}

test "the + key zooms in, though it's typed with Shift" {
  set_time_limit(4m)
  tab = open_world()
  wait(400ms)
  before = tab.bounding_box("Ballard").x
  tab.press("shift+=")
  wait(1s)
  expect tab.bounding_box("Ballard").x < before - 50.0
}

// Which of the digits and the signs take Shift depends on the keyboard.
test "each digit or sign in the list of keys works, with Shift or without" {
  for command in commands {
    key = command.keys.replace("shift+", "").replace("plus", "+")
    if key[0] is 'a'..='z' { continue }
    var listener = shortcuts.Listener()
    for shift in [false, true] {
      expect listener.press(KeyEvent { key, shift }, commands) == command.id
    }
  }
}
