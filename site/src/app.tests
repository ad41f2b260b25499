// Looks in the picture for each kind of thing that the viewer watches.
import shading { Vec2, vec2 }
import test_tabs { BrowserTab, TestColor, becomes_true, css, wait }
import ./rules/activity { Site }
import ./rules/atlas { Lake }
import ./rules/creeks
import ./scene/haunts
import ./scene/pan { Pan }
import ./tabs {
  color_at, colors_around, colors_near, fact, is_blue, is_dark, is_gold, is_ocher, is_white,
  look_after, open_world, point_at, press_rain_here, rain_at, whole_map,
}

with test_tabs

test "the steps in README.md raise a first colony, however soon they're begun" {
  set_time_limit(8m)
  tab = open_world()
  wait(each(2s, 20s))
  press_rain_here(tab, [:woods], times: 3)
  tab.click("Fast")
  expect becomes_true(8s, () => tab.is_visible("The first eggs are laid at Woods."))
  expect fact(tab, "Eggs") != "0" and tab.count(css(".guess")) > 0
  expect becomes_true(30s, () => tab.has_text(css(".toasts"), "have flown from Woods"))
  tab.click("The colonies")
  expect tab.texts(css("tbody td")).has("Woods")
}

test "an ocher continent with white pans lies in a dark blue sea" {
  set_time_limit(8m)
  tab = open_world()
  look_after(tab, 0s)
  sea = color_at(tab, vec2(1800, 2700))
  expect sea.b < 110 and sea.b > sea.g > sea.r
  expect is_ocher(color_at(tab, vec2(2700, 1200)))
  expect is_white(color_at(tab, Pan.dry(:ballard).center))
}

test "rain turns a pan into a blue lake, which turns pink and then dries" {
  set_time_limit(8m)
  tab = open_world()
  ballard = Pan.dry(:ballard).center
  rain_at(tab, ballard, 800ms)
  look_after(tab, 3s)
  expect colors_around(tab, ballard, 50).count(is_blue) >= 5
  expect is_white(color_at(tab, Pan.dry(:carnegie).center))

  look_after(tab, 32s)
  expect colors_near(tab, ballard).count(brine => brine.r > brine.g + 30 and brine.b > brine.g) > 32

  look_after(tab, 20s)
  expect is_white(color_at(tab, ballard))
}

test "rain far up a creek runs down it" {
  set_time_limit(8m)
  tab = open_world()
  downstream = creeks.course(:frome, 0, 0.4)
  look_after(tab, 0s)
  expect not is_blue(color_at(tab, downstream))
  rain_at(tab, creeks.course(:frome, 0, 0.9), 3s)
  look_after(tab, 0s)
  expect is_blue(color_at(tab, downstream))
}

test "a storm's cloud hangs over the pointer, and leaves the desert green" {
  set_time_limit(8m)
  tab = open_world()
  desert = vec2(3400, 1100)
  point_at(tab, desert)
  tab.pointer_down()
  look_after(tab, 1s)
  expect colors_around(tab, desert - vec2(0, 220), 40).all(cloud => cloud.b >= cloud.r - 15)

  tab.pointer_up()
  look_after(tab, 10s)
  expect colors_around(tab, desert, 60).count(grass => grass.g > grass.r) >= 5
  expect colors_around(tab, desert - vec2(420, 0), 30).all(is_ocher)
}

test "white stilts wade off the coast, until news of a flood empties it" {
  set_time_limit(8m)
  tab = open_world()

  // None of the young pairs, which stay behind, roosts here.
  off_the_coorong = vec2(2555, 2860)
  look_after(tab, 0s)
  expect colors_near(tab, off_the_coorong).count(color => color.r > 170) >= 4

  look_after(tab, 8s)
  expect colors_near(tab, off_the_coorong).count(color => color.r > 170) == 0
}

// The colors where the first eight pairs of a lake's first colony would nest.
fn first_nests(tab: BrowserTab, lake: Lake) -> List<TestColor> {
  List.filled_by(8, place => color_at(tab, haunts.nest_site(lake, Site { colony: 0, place })))
}

fn colors_along(tab: BrowserTab, from: Vec2, to: Vec2) -> List<TestColor> {
  List.filled_by(40, k => color_at(tab, from.mix(to, F32(k) / 40)))
}

// How many of the colors have gained this much green, or lost it if that's negative.
fn changed(before: [TestColor], after: [TestColor], amount: Int) -> Int {
  List.filled_by(before.size, k => after[k].g - before[k].g).count(change => change / amount >= 1)
}

test "a colony that raises its young leaves gold, and one that walks away leaves black" {
  set_time_limit(8m)
  tab = open_world()
  south_of_kati_thanda = (vec2(2350, 2250), vec2(2850, 2250))
  west_of_ballard = (vec2(520, 1900), vec2(520, 2400))
  look_after(tab, 0s)
  expect not first_nests(tab, :kati_thanda).any(is_gold)
    and first_nests(tab, :ballard).all(is_ocher)
  south = colors_along(tab, south_of_kati_thanda.0, south_of_kati_thanda.1)
  west = colors_along(tab, west_of_ballard.0, west_of_ballard.1)

  // The opening storm fills Kati Thanda, and this leaves Ballard too low for chicks.
  rain_at(tab, Pan.dry(:ballard).center, 800ms)
  look_after(tab, 6s)
  expect changed(south, colors_along(tab, south_of_kati_thanda.0, south_of_kati_thanda.1), 21) >= 3

  look_after(tab, 26s)
  expect first_nests(tab, :kati_thanda).count(sand => sand.b > 130) >= 6

  look_after(tab, 45s)
  expect first_nests(tab, :kati_thanda).all(is_gold)
  expect first_nests(tab, :ballard).all(is_dark)
  expect first_nests(tab, :frome).count(color => is_gold(color) or is_dark(color)) == 0
  expect changed(south, colors_along(tab, south_of_kati_thanda.0, south_of_kati_thanda.1), 21) >= 5
  expect changed(west, colors_along(tab, west_of_ballard.0, west_of_ballard.1), -21) >= 1
}

test "news of a flood crosses the desert as a pale ring, and then shrimp bloom in the lake" {
  set_time_limit(8m)
  tab = open_world()
  (from, to) = (vec2(2950, 1880), vec2(3250, 1880))
  look_after(tab, 0s)
  quiet = colors_along(tab, from, to)
  look_after(tab, 1800ms)
  expect 1 <= changed(quiet, colors_along(tab, from, to), 8) < 20

  // By now the stilts are all bound for Kati Thanda.
  look_after(tab, 4s)
  press_rain_here(tab, [:woods], times: 2)
  tab.click("Zoom in")
  look_after(tab, 3s)
  expect shrimp_in_view(tab) == 0

  // No stilts have come yet, so no pink legs can be taken for shrimp.
  look_after(tab, 5s)
  expect fact(tab, "Pairs making up their minds") == "0" and fact(tab, "Nests in use") == "0 of 52"
  expect shrimp_in_view(tab) > 0
}

// Shrimp are specks that are far redder than the blue water around them.
fn shrimp_in_view(tab: BrowserTab) -> Int {
  spacings: List<F32> = [7, 11, 17, 23]
  colors = spacings.flat_map(apart => colors_near(tab, whole_map.center, apart: apart))
  colors.count(color => color.r > color.g and color.r < 220 and color.b > 130)
}

// How many separate gold lines are crossed on the way out from a lake, at this angle.
fn rings_crossed(tab: BrowserTab, lake: Lake, angle: F32) -> Int {
  pan = Pan.dry(lake)

  // A bundle of threads can be gold too, but not as bright as a nest.
  golds = colors_along(tab, pan.point(angle, 1), pan.on_ridge(angle, 3))
    .map(color => is_gold(color) and color.r > 240)
  List.filled_by(39, k => golds[k + 1] and not golds[k]).count(is_edge => is_edge)
}

test "with the whole map showing, three gold rings can be counted" {
  set_time_limit(8m)
  tab = open_world()
  press_rain_here(tab, [:woods], times: 3)
  tab.click("Fast")
  for _ in 0..7 {
    wait(3s)
    tab.press("r")
  }

  tab.press("0")
  look_after(tab, 35s)
  expect List.filled_by(6, k => rings_crossed(tab, :woods, F32(k) + 0.3)) == [3, 3, 3, 3, 3, 3]
  tab.press("c")
  expect tab.texts(css("tbody td")).count(cell => cell == "Woods") == 3
}

test "the panels fit a phone without overlapping" {
  set_time_limit(8m)
  tab = open_world()
  tab.resize(360, 740)
  wait(400ms)
  tab.click("Frome")
  boxes = ["header", "aside", "nav"].map(panel => tab.bounding_box(css(panel)))
  expect boxes.all(
    box => box.x >= 0.0 and box.x + box.width <= 360.0 and box.y + box.height <= 740.0
  )
  expect not boxes[0].overlaps(boxes[1]) and not boxes[1].overlaps(boxes[2])
}
