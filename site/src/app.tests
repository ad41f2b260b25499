import shading { vec2 }
import test_tabs { css, open_tab, wait }
import ./rules/creeks
import ./scene/pan { Pan }
import ./tabs {
  color_at, colors_around, colors_near, is_blue, is_ocher, is_white, look_after, open_world,
  point_at, rain_at,
}

with test_tabs

test "an ocher continent with white pans lies in a dark blue sea" {
  set_time_limit(8m)
  tab = open_world()
  look_after(tab, 0s)
  sea = color_at(tab, vec2(1800, 2700))
  expect sea.b < 110 and sea.b > sea.g > sea.r
  expect is_ocher(color_at(tab, vec2(2700, 1200)))
  expect is_white(color_at(tab, Pan.dry(:ballard).center))
}

test "rain turns a pan into a blue lake, which turns pink and then dries" {
  set_time_limit(8m)
  tab = open_world()
  ballard = Pan.dry(:ballard).center
  rain_at(tab, ballard, 800ms)
  look_after(tab, 3s)
  expect colors_around(tab, ballard, 50).count(is_blue) >= 5
  expect is_white(color_at(tab, Pan.dry(:carnegie).center))

  look_after(tab, 32s)
  expect colors_near(tab, ballard).count(brine => brine.r > brine.g + 30 and brine.b > brine.g) > 32

  look_after(tab, 20s)
  expect is_white(color_at(tab, ballard))
}

test "rain far up a creek runs down it" {
  set_time_limit(8m)
  tab = open_world()
  downstream = creeks.course(:frome, 0, 0.4)
  look_after(tab, 0s)
  expect not is_blue(color_at(tab, downstream))
  rain_at(tab, creeks.course(:frome, 0, 0.9), 3s)
  look_after(tab, 0s)
  expect is_blue(color_at(tab, downstream))
}

test "a storm's cloud hangs over the pointer, and leaves the desert green" {
  set_time_limit(8m)
  tab = open_world()
  desert = vec2(3400, 1100)
  point_at(tab, desert)
  tab.pointer_down()
  look_after(tab, 1s)
  expect colors_around(tab, desert - vec2(0, 220), 40).all(cloud => cloud.b >= cloud.r - 15)

  tab.pointer_up()
  look_after(tab, 10s)
  expect colors_around(tab, desert, 60).count(grass => grass.g > grass.r) >= 5
  expect colors_around(tab, desert - vec2(420, 0), 30).all(is_ocher)
}

test "white stilts wade off the coast, until news of a flood empties it" {
  set_time_limit(8m)
  tab = open_world()
  off_the_coorong = vec2(2675, 2905)
  look_after(tab, 0s)
  expect colors_near(tab, off_the_coorong).count(color => color.r > 170) >= 4

  look_after(tab, 8s)
  expect colors_near(tab, off_the_coorong).count(color => color.r > 170) == 0
}

test "a browser without a GPU is told so" {
  tab = open_tab("/")
  wait(50ms)
  expect tab.is_visible("This page needs WebGPU.")
}
