import ./fixtures { nest_on }

test "a colony lasts until its last nest ends, and remembers each one's fate" {
  var shore = Shore(:woods)
  (first, second, third) = (nest_on(edit shore, 4), nest_on(edit shore, 3), nest_on(edit shore, 2))
  shore.end_nest(first, :raised(1207))
  shore.end_nest(third, :raised(1208))
  expect shore.colonies.map(colony => colony.nests_in_use()) == [1]

  shore.end_nest(second, :abandoned(1209, :lake_dried))
  [colony] = shore.colonies else panic("there should be one colony")
  expect colony.nests_in_use() == 0 and shore.free_site() == Site { colony: 1, place: 0 }
  expect (colony.nests_raised(), colony.nests_abandoned(), colony.young_raised()) == (2, 1, 6)
}

test "a shore has only so much room" {
  var shore = Shore(:woods)
  for _ in 0..52 { _ = nest_on(edit shore, 3) }
  expect shore.free_site() is none
}

test "the sixth colony takes the first one's ridge" {
  var shore = Shore(:woods)
  for _ in 0..6 {
    nest = nest_on(edit shore, 3)
    shore.end_nest(nest, :abandoned(8, :lake_dried))
  }

  expect shore.colonies.map(colony => colony.number) == [1, 2, 3, 4, 5]
}

test "a finished nest's place isn't used again, and the colony after it has a new ring" {
  var shore = Shore(:woods)
  (first, second) = (nest_on(edit shore, 2), nest_on(edit shore, 3))
  shore.end_nest(first, :abandoned(8, :lake_dried))
  expect shore.free_site() == Site { colony: 0, place: 2 }

  shore.end_nest(second, :raised(1207))
  expect nest_on(edit shore, 4).site == Site { colony: 1, place: 0 }
  expect shore.colonies.map(colony => colony.scrapes.map(scrape => scrape.fate))
    == [[:abandoned(8, :lake_dried), :raised(1207)], [:in_use]]
}

test "a pair founds the next colony when the newest is over, though an older one is going" {
  var shore = Shore(:woods)
  nests = List.filled_by(52, _ => nest_on(edit shore, 3))
  shore.end_nest(nests[7], :raised(1207))
  second = nest_on(edit shore, 2)
  expect second.site == Site { colony: 1, place: 0 } and shore.free_site() is none

  shore.end_nest(second, :abandoned(1208, :lake_dried))
  expect shore.free_site() == Site { colony: 2, place: 0 }
}

test "a ring that's due stays while it has a nest in use, and the lake is crowded until then" {
  var shore = Shore(:woods)
  nests = List.filled_by(52, _ => nest_on(edit shore, 3))
  for nest in nests[1..] { shore.end_nest(nest, :raised(1207)) }
  for _ in 0..3 {
    shore.end_nest(nest_on(edit shore, 3), :abandoned(1208, :lake_dried))
  }

  // While the fifth colony is going, no ring is due.
  fifth = nest_on(edit shore, 3)
  expect shore.free_site() == Site { colony: 4, place: 1 }
  shore.end_nest(fifth, :abandoned(1209, :lake_dried))
  expect shore.nests_in_use == 1 and shore.free_site() is none

  shore.end_nest(nests[0], :raised(1210))
  expect nest_on(edit shore, 3).site == Site { colony: 5, place: 0 }
  expect shore.colonies.map(colony => colony.number) == [1, 2, 3, 4, 5]
}

// Some pairs come, and then the nests in use end, but for the oldest few and the newest few.
data Turn {
  pairs: Int where 0 <= it <= 60,
  oldest_left: Int where 0 <= it <= 2,
  newest_left: Int where 0 <= it <= 2,
}

test "a shore agrees with a plain list of every nest that was ever laid" (turns: [Turn; 12]) {
  var shore = Shore(:woods), model = List<(Nest, Fate)>()
  for hour, turn in turns {
    for _ in 0..turn.pairs {
      going = model.filter(((_, fate)) => fate is :in_use).map(((nest, _)) => nest.site.colony)
      site = match model.last()?.0.site {
        none => Site { colony: 0, place: 0 }
        some(last) if going.has(last.colony) and last.place < 51 => Site {
          ..last,
          place: last.place + 1,
        }
        some(last) => Site { colony: last.colony + 1, place: 0 }
      }

      is_crowded = going.size == 52 or going.any(number => number == site.colony - 5)
      expect shore.free_site() == if is_crowded { none } else { some(site) }
      if is_crowded { break }
      model.push((nest_on(edit shore, 3), :in_use))
    }

    in_use = List.filled_by(model.size, at => at).filter(at => model[at].1 is :in_use)
    for rank, at in in_use {
      if rank < turn.oldest_left or rank >= in_use.size - turn.newest_left { continue }
      model[at].1 = if at % 2 == 0 { :raised(hour) } else { :abandoned(hour, :lake_dried) }
      shore.end_nest(model[at].0, model[at].1)
    }

    newest = model.last()?.0.site.colony else 0
    expect shore.colonies.flat_map(
      colony => colony.scrapes.map(scrape => (Int(colony.number), scrape.fate))
    )
      == model
        .map(((nest, fate)) => (Int(nest.site.colony), fate))
        .filter(((number, _)) => number > newest - 5)
  }
}
