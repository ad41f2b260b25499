// Looks in the picture for the marks that flights and colonies leave.
import shading { Vec2, vec2 }
import test_tabs { BrowserTab, TestColor }
import ./rules/atlas { Lake }
import ./scene/haunts
import ./scene/pan { Pan }
import ./tabs { color_at, is_dark, is_gold, is_ocher, look_after, open_world, rain_at }

with test_tabs

// The colors where the first eight pairs of a lake's first colony would nest.
fn first_nests(tab: BrowserTab, lake: Lake) -> List<TestColor> {
  List.filled_by(8, site => color_at(tab, haunts.nest_site(lake, 0, site)))
}

fn colors_along(tab: BrowserTab, from: Vec2, to: Vec2) -> List<TestColor> {
  List.filled_by(40, k => color_at(tab, from.mix(to, F32(k) / 40)))
}

// How many of the colors have changed in green by more than 20 in this direction.
fn changed(before: [TestColor], after: [TestColor], sign: Int) -> Int {
  List.filled_by(before.size, k => (after[k].g - before[k].g) * sign).count(change => change > 20)
}

test "a colony that raises its young leaves gold, and one that walks away leaves black" {
  set_time_limit(8m)
  tab = open_world()
  south_of_kati_thanda = (vec2(2350, 2250), vec2(2850, 2250))
  west_of_ballard = (vec2(520, 1900), vec2(520, 2400))
  look_after(tab, 0s)
  expect not first_nests(tab, :kati_thanda).any(is_gold)
    and first_nests(tab, :ballard).all(is_ocher)
  south = colors_along(tab, south_of_kati_thanda.0, south_of_kati_thanda.1)
  west = colors_along(tab, west_of_ballard.0, west_of_ballard.1)

  // The opening storm fills Kati Thanda, and this leaves Ballard too low for chicks.
  rain_at(tab, Pan.dry(:ballard).center, 800ms)
  look_after(tab, 6s)
  expect changed(south, colors_along(tab, south_of_kati_thanda.0, south_of_kati_thanda.1), 1) >= 3

  look_after(tab, 26s)
  expect first_nests(tab, :kati_thanda).count(sand => sand.b > 130) >= 6

  look_after(tab, 45s)
  expect first_nests(tab, :kati_thanda).all(is_gold)
  expect first_nests(tab, :ballard).all(is_dark)
  expect first_nests(tab, :frome).count(color => is_gold(color) or is_dark(color)) == 0
  expect changed(south, colors_along(tab, south_of_kati_thanda.0, south_of_kati_thanda.1), 1) >= 5
  expect changed(west, colors_along(tab, west_of_ballard.0, west_of_ballard.1), -1) >= 1
}
