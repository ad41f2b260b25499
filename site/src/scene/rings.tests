import ../rules/colony { Fate }

const at_frome = Colony { lake: :frome, number: 0, founded: 0 }

fn mark_of(fate: Fate, hour: Int) -> Mark {
  Mark.of(at_frome, 3, Scrape { laid: 0, eggs: 3, estimate: 1200, fate }, Instant { hour })
}

// The middle of a nest, seen from far above.
fn color_of(fate: Fate, hour: Int) -> Rgba { mark_of(fate, hour).color_at(vec2(0, 0), 0.6, 0) }

test "a nest that raised its young stays gold for years, and one that was given up stays black" {
  hour = each(1300, 5 * 360 * 24)
  (raised, abandoned) =
    (color_of(:raised(1200), hour), color_of(:abandoned(1200, :lake_dried), hour))
  expect raised.a > 0.9 and raised.r > 0.8 and raised.g > 0.5 and raised.b < 0.3
  expect abandoned.a > 0.9 and abandoned.r + abandoned.g + abandoned.b < 0.1
}

test "a nest in use is pale, and shows its eggs until they hatch" {
  color = color_of(:in_use, each(100, 1000))
  expect min(color.r, min(color.g, color.b)) > 0.5
  expect (mark_of(:in_use, 479).eggs, mark_of(:in_use, 480).eggs) == (3, 0)
}
