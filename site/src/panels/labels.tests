import test_tabs { BoundingBox, BrowserTab, css, wait }
import ../tabs { open_world, press_rain_here }

with test_tabs

fn badge_of(lake: Lake) -> Text { css("[aria-label='{lake.title}'] .lake-badge") }

// Whether this lake's badge shows, all within the window, and overlaps no name and no other badge.
fn is_shown_whole(tab: BrowserTab, lake: Lake) -> Bool {
  (badge, window) = (tab.bounding_box(badge_of(lake)), tab.bounding_box(css("canvas")))
  0.0 <= badge.x <= window.width - badge.width
    and tab.bounding_boxes(css(".name, .lake-badge")).count(box => box.overlaps(badge)) == 1
}

test "on a phone, Gairdner's badge and Kati Thanda's are both shown whole" {
  set_time_limit(8m)
  tab = open_world()
  tab.resize(390, 780)
  tab.click("Fast")
  for _ in 0..8 {
    press_rain_here(tab, [:kati_thanda])
    wait(9s)
  }

  press_rain_here(tab, [:gairdner])
  tab.click("Whole map")
  wait(1s)
  tab.click("Pause")
  wait(2s)
  expect tab.texts(css(".lake-badge")) == ["276 chicks", "38 days of water"]
  expect is_shown_whole(tab, :kati_thanda) and is_shown_whole(tab, :gairdner)
}

fn gap_between(one: BoundingBox, other: BoundingBox) -> F64 {
  across = max(one.x - other.x - other.width, other.x - one.x - one.width)
  down = max(one.y - other.y - other.height, other.y - one.y - one.height)
  max(across, down)
}

// Returns how many badges show.
fn check_badges(tab: BrowserTab) -> Int {
  (names, badges) = (tab.bounding_boxes(css(".name")), tab.bounding_boxes(css(".lake-badge")))
  owners = Lake.all.filter(lake => tab.is_visible(badge_of(lake)))
  for at, badge in badges {
    expect (names + badges).count(box => box.overlaps(badge)) == 1
    expect names.min_by(name => gap_between(name, badge)) == names[Int(owners[at])]
  }

  badges.size
}

test "at any size and zoom, each badge is clear of the rest, and is nearest to its own name" {
  set_time_limit(20m)
  tab = open_world()
  tab.press("p")
  press_rain_here(tab, Lake.all)

  // The badges first tell of water, and then of nests too, some of which are at risk.
  for time in [1s, 4s] {
    tab.press("3")
    wait(time)
    tab.press("p")
    for (width, height) in [(1280, 800), (701, 521), (667, 375), (390, 780), (320, 568)] {
      tab.resize(width, height)
      tab.press("0")
      wait(1s)
      expect check_badges(tab) >= if width == 1280 { 10 } else { 6 }

      // These are frames in the middle of a glide.
      tab.press("+")
      for _ in 0..2 {
        wait(200ms)
        _ = check_badges(tab)
      }
    }
  }

  expect tab.count(css(".at-risk")) > 0
}
