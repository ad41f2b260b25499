fn nest_on(edit shore: Shore, eggs: Int) -> Nest {
  site = shore.free_site() else panic("the shore is full")
  nest = Nest { lake: shore.lake, site, laid: 7, eggs, estimate: 1300 }
  shore.add_nest(nest)
  nest
}

test "a colony lasts until its last nest ends, and remembers each one's fate" {
  var shore = Shore(:woods)
  (first, second, third) = (nest_on(edit shore, 4), nest_on(edit shore, 3), nest_on(edit shore, 2))
  shore.end_nest(first, :raised(1207))
  shore.end_nest(third, :raised(1208))
  expect shore.current?.nests_in_use() == 1 and shore.past.is_empty()

  shore.end_nest(second, :abandoned(1209))
  [colony] = shore.past else panic("the colony should be over")
  expect shore.current is none and shore.free_site() == Site { colony: 1, place: 0 }
  expect (colony.nests_raised(), colony.nests_abandoned(), colony.young_raised()) == (2, 1, 6)
}

test "a shore has only so much room" {
  var shore = Shore(:woods)
  for _ in 0..52 { _ = nest_on(edit shore, 3) }
  expect shore.free_site() is none
}

test "the sixth colony takes the first one's ridge" {
  var shore = Shore(:woods)
  for _ in 0..6 {
    nest = nest_on(edit shore, 3)
    shore.end_nest(nest, :abandoned(8))
  }

  expect shore.colonies().map(colony => colony.number) == [1, 2, 3, 4, 5]
}

test "a site isn't used again until its whole colony is over" {
  var shore = Shore(:woods)
  (first, second) = (nest_on(edit shore, 2), nest_on(edit shore, 3))
  shore.end_nest(first, :abandoned(8))
  expect shore.free_site() == Site { colony: 0, place: 2 }

  shore.end_nest(second, :raised(1207))
  expect nest_on(edit shore, 4).site == Site { colony: 1, place: 0 }
  expect shore.colonies().map(colony => colony.scrapes.map(scrape => scrape.fate))
    == [[:abandoned(8), :raised(1207)], [:in_use]]
}
