import test_tabs { becomes_true, css, wait }
import ../tabs { open_world }

with test_tabs

test "left alone for a year, the totals read 368 pairs, 1,189 young raised and 78 nests given up" {
  set_time_limit(8m)
  tab = open_world()
  tab.click("Fast")
  wait(89s)
  expect becomes_true(2s, () => tab.texts(css(".date")) == ["1 March, year 2"])
  expect tab.texts(css("header dt")) == ["pairs of stilts", "young raised", "nests given up"]
  expect tab.texts(css("header dd")) == ["368", "1,189", "78"]
}
