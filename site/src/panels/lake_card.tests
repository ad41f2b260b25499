import shading
import test_tabs { becomes_true, css, wait }
import ../scene/pan { Pan }
import ../tabs { color_at, facts, is_blue, is_white, look_after, open_world, whole_map }

with test_tabs

test "a lake's label goes to it, and its card can fill it" {
  set_time_limit(8m)
  tab = open_world()
  tab.click("Woods")
  look_after(tab, 2s)
  expect tab.texts(css("aside h2")) == ["Woods"]
  expect facts(tab) == [
    ("Depth", "0 cm of 110"),
    ("Shrimp", "0% of what it could hold"),
    ("Pairs on the way", "0"),
    ("Pairs making up their minds", "0"),
    ("Nests in use", "0 of 52"),
    ("Eggs", "0"),
    ("Chicks", "0"),
    ("Moved on in the last 30 days", "0"),
    ("because the water looked too brief", "0"),
    ("because the shore was crowded", "0"),
    ("because there were too few shrimp", "0"),
  ]

  // The pan now fills the middle of the window, where there was desert.
  beside_middle = whole_map.to_map(shading.vec2(480, 360))
  expect is_white(color_at(tab, beside_middle))

  tab.click("Rain here")
  tab.click("Rain here")
  look_after(tab, 5s)
  expect is_blue(color_at(tab, beside_middle))
  expect tab.has_text(css("aside svg[role=img]"), "Without rain, it lasts")

  tab.click("Close")
  look_after(tab, 2s)
  expect tab.count(css("aside")) == 0 and is_blue(color_at(tab, Pan.dry(:woods).center))
}

test "a lake whose nests are in danger says so, until more rain saves them" {
  set_time_limit(8m)
  tab = open_world()
  tabs.rain_at(tab, Pan.dry(:ballard).center, 1200ms)
  wait(20s)
  expect tab.has_text("Ballard", "nests at risk")
  tab.click("Ballard")
  expect tab.has_text(css(".advice"), "More rain could save them.") and tab.count(css(".late")) > 0

  tab.click("Rain here")
  wait(4s)
  expect tab.texts(css(".advice")) == ["So far, the water looks enough for every nest."]
  expect tab.count(css(".late")) == 0
    and tab.count(css(".need")) > 0
    and tab.count(css(".guess")) > 0
  expect not tab.has_text("Ballard", "at risk")
}

test "a lake's card counts those that moved on by reason, and forgets them after 30 days" {
  set_time_limit(8m)
  tab = open_world()
  tab.click("Wild storms")
  tab.click("Kati Thanda")
  tab.click("Fast")
  wait(7s)
  expect tab.texts(css(".moved-on dt")) == [
    "Moved on in the last 30 days",
    "because the water looked too brief",
    "because the shore was crowded",
    "because there were too few shrimp",
  ]

  // The 219 pairs that were old enough have come, and 96 of them have nested.
  expect tab.texts(css(".moved-on dd")) == ["123", "16", "107", "0"]

  // A straggler moves on at about 35 days.
  wait(11s)
  expect tab.texts(css(".moved-on dd")) == ["0", "0", "0", "0"]
}

test "a card's advice follows the opening storm, and only a lake with pairs has one to follow" {
  set_time_limit(8m)
  tab = open_world()
  tab.press_in("Woods", "enter")
  expect tab.is_disabled("Follow one pair")
  tab.press_in("Kati Thanda", "enter")
  for (day, advice) in [
    (9, "The stilts are waiting to see how fast the water falls."),
    (12, "So far, the water looks enough for every nest."),
  ] {
    expect becomes_true(10s, () => tab.texts(css(".date")) == ["{day} March, year 1"])
    expect tab.texts(css(".advice")) == [advice]
  }

  expect becomes_true(20s, () => tab.texts(css(".date")) == ["30 March, year 1"])
  expect tab.is_enabled("Follow one pair")
}
