import shading { vec2 }
import ../rules/activity { Flight }

// The thread of a flight from Frome to the sea, which lands in hour 56.
fn thread_of(errand: Errand, hour: Int) -> Thread {
  flight = Flight { from: :lake(:frome), to: :coast(:coorong), left: 0, errand }
  Thread.of(Journey(flight, 7, vec2(3030, 2330), vec2(2745, 2870)), Instant { hour })
}

test "only a family that flew leaves gold, and only a pair that walked away leaves black" {
  errand = each(Errand.all)
  color = thread_of(errand, 56).color
  is_gold = color.r > 0.8 and color.g > 0.5 and color.b < 0.2
  expect is_gold == (errand is :raised_young | :first_flight)
  expect (color.r + color.g + color.b < 0.1) == (errand is :walked_away)
}

test "a year later, the threads that are left are those that say how a nest ended" {
  errand = each(Errand.all)
  expect thread_of(errand, 56).opacity > 0
  expect (thread_of(errand, 360 * 24).opacity > 0) == (errand is not :chasing_rain | :moving_on)
}
