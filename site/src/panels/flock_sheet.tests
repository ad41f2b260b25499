import test_tabs { BrowserTab, css, open_tab, wait }
import ../tabs { open_world }

fn census_in(month: Int) -> Census {
  Census { hour: month * 720, wary: 50, steady: 100, bold: 150, total_optimism: 30_000 }
}

test "the chart has a point for each month and one for now, each at its own height" {
  today = Census { hour: 18 * 720, wary: 0, steady: 0, bold: 200, total_optimism: 27_000 }
  chart = Chart.of([census_in(0), census_in(9)], today)
  expect chart.pairs_line(:bold)
    == [Point { x: 32.0, y: 45.0 }, Point { x: 176.0, y: 45.0 }, Point { x: 320.0, y: 20.0 }]
  expect chart.pairs_line(:steady).map(point => point.y) == [70.0, 70.0, 120.0]
  expect chart.pairs_line(:wary).map(point => point.y) == [95.0, 95.0, 120.0]
  expect chart.optimism_line().map(point => point.y) == [183.0, 183.0, 151.5]
}

test "once the oldest months have gone, the chart begins with the first that's left" {
  chart = Chart.of(List.filled_by(240, month => census_in(month + 30)), census_in(269))
  expect chart.censuses.size == 240 and chart.pairs_line(:wary)[0].x == 32.0
  expect chart.years().map(hour => calendar.year_of(hour)) == [5, 9, 13, 17, 21]
}

test "today's average is rounded to the nearest percent" {
  expect in_words(Census { ..census_in(0), total_optimism: 30_170 })
    == "Today there are 50 wary, 100 steady and 150 bold pairs, with an average optimism of 101%."
}

fn points_of(tab: BrowserTab, line: Str) -> List<Text> {
  (tab.attribute(css("g.{line} polyline"), "points") else "").split(' ').list().map(one => "{one}")
}

test "a new world's flock is given in words and on the chart, by its button or its key"
    with test_tabs {
  tab = open_tab("/")
  if each(true, false) { tab.click("The flock") } else { tab.press("b") }
  expect tab.texts(css(".today"))
    == ["Today there are 76 wary, 83 steady and 81 bold pairs, with an average optimism of 103%."]
  expect ["wary", "steady", "bold", "average"].flat_map(line => points_of(tab, line))
    == ["32.0,44.0", "32.0,37.0", "32.0,39.0", "32.0,180.0"]
  tab.click("Close")
  expect tab.count(css("dialog")) == 0
}

test "at the fast pace on a slow screen, the chart misses no month, whether it's open or not"
    with test_tabs {
  set_time_limit(8m)
  tab = open_world()
  tab.click("Fast")
  wait(20s)
  tab.press("b")
  wait(20s)

  // That's 160 days. A month is 24 units wide.
  columns = points_of(tab, "average").map(point => "{point.cut(',').0}")
  expect columns.size == 7 and columns[..6] == ["32.0", "56.0", "80.0", "104.0", "128.0", "152.0"]
}
