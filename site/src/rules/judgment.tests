const good = Prospect { estimate: 1200, ration: 170, has_room: true, spare_fat: 60_000 }

// With 600 mm to spare and a fall of 10 mm a day, the lake has 60 days.
expect estimate_life(670_000, 640_000, 100) == 60 * 24
expect estimate_life(670_000, 640_000, 70) == 42 * 24
expect estimate_life(670_000, 640_000, 135) == 81 * 24

test "a lake that a creek is holding up is judged as if it fell at the winter's rate" {
  expect estimate_life(341_000, 340_000, 100) == 1000
}

test "a fall of less than a millimeter is no fall" {
  expect estimate_life(340_999, 340_000, 100) is none
}

test "fifty days are enough, and an hour less is not" {
  expect judge(good, false) == :nest(3, 1200)
  expect judge(Prospect { ..good, estimate: 1199 }, false) == :move_on(:water_too_brief)
}

test "a pair waits for the water to start falling" {
  expect judge(Prospect { ..good, estimate: none }, true) == :wait(:water_not_falling)
}

test "a pair moves on from a full shore" {
  expect judge(Prospect { ..good, has_room: false }, false) == :move_on(:crowded)
}

test "a pair weighs the water, then the room, and then the shrimp" {
  hopeless = Prospect { ..good, estimate: 1199, has_room: false, ration: 169 }
  expect judge(hopeless, true) == :move_on(:water_too_brief)
  expect judge(Prospect { ..hopeless, estimate: 1200 }, true) == :move_on(:crowded)
}

test "a pair waits for the shrimp to multiply, but not for ever" {
  hungry = Prospect { ..good, ration: 169 }
  expect judge(hungry, false) == :wait(:food_scarce)
  expect judge(hungry, true) == :move_on(:food_scarce)
}

test "a fatter pair lays more eggs" {
  expect judge(Prospect { ..good, spare_fat: 47_999 }, false) == :wait(:too_thin)
  expect judge(Prospect { ..good, spare_fat: 48_000 }, false) == :nest(2, 1200)
  expect judge(Prospect { ..good, spare_fat: 150_000 }, false) == :nest(4, 1200)
}
