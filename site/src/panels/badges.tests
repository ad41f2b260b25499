const phone = Patch { x: 195, y: 0, width: 390, height: 780 }

fn label_at(x: Int, y: Int, badge: Badge? = none) -> Label {
  Label { name: Patch { x, y, width: 40, height: 11 }, badge }
}

const news = Badge { width: 70, height: 14, is_warning: false }
const warning = Badge { ..news, is_warning: true }

test "a badge stays under its name if it can, and otherwise slides no further than it must" {
  expect arrange([label_at(100, 300, badge: news), label_at(172, 300, badge: news)], phone)
    == [some(Slot {}), some(Slot {})]
  expect arrange([label_at(100, 300, badge: news), label_at(160, 300, badge: news)], phone)
    == [some(Slot {}), some(Slot { shift: 12 })]
}

test "a badge goes over its name rather than onto another, or out of the window" {
  expect arrange([label_at(100, 300, badge: news), label_at(100, 320)], phone)
    == [some(Slot { is_above: true }), none]
  expect arrange([label_at(100, 300, badge: news), label_at(40, 300, badge: news)], phone)
    == [some(Slot {}), some(Slot { is_above: true })]
}

test "where there's room for only one of two badges, a warning gets it" {
  (first, second) = each((news, warning), (warning, news))

  // The two names have one row between them, and others hem them in.
  labels = [
    label_at(100, 300, badge: Badge { ..first, width: 40 }),
    label_at(100, 340, badge: Badge { ..second, width: 40 }),
    label_at(100, 288),
    label_at(100, 352),
  ]

  expect arrange(labels, phone)[..2].map(slot => slot is not none)
    == [first.is_warning, second.is_warning]
}
