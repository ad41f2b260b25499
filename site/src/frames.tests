import test_tabs { open_tab, wait }
import ./scene/pan { Pan }
import ./tabs { colors_near, is_blue, look_after, open_world }

with test_tabs

test "the world outlives a lost GPU" {
  set_time_limit(8m)
  tab = open_world()
  wait(4s)
  tab.lose_gpu(missing_for: 1s)
  look_after(tab, 2s)
  expect colors_near(tab, Pan.dry(:kati_thanda).center, apart: 3).count(is_blue) > 32
}

test "a browser without a GPU is told so" {
  tab = open_tab("/")
  wait(50ms)
  expect tab.is_visible("This page needs WebGPU.")
}
