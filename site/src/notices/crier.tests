import ../rules/fixtures {
  after_rain_on_kumpupintil, colony_of, dried, nest_on, pass_days, starved, woods_with_three_nests,
}

test "a bulletin says how a colony ended" {
  expect beginning(colony_of([:raised(9), :in_use])).full == "The first eggs are laid at Frome."
  expect ending(colony_of([dried])).full
    == "Frome has failed. 1 pair had to walk away because the lake dried."
  expect ending(colony_of([:raised(9), :raised(9)])).full == "6 young stilts have flown from Frome."
  expect ending(colony_of([:raised(9), starved, starved])).full
    == "3 young have flown from Frome, but 2 pairs had to walk away because the shrimp gave out."
  expect ending(colony_of([starved, dried, dried])).full
    == "Frome has failed. 3 pairs had to walk away: 2 because the lake dried, and 1 because the shrimp gave out."
}

test "a bulletin's share of a notice names its lake and says what happened" {
  expect beginning(colony_of([:in_use])).brief == "First eggs at Frome."
  expect ending(colony_of([:raised(9), dried])).brief == "Frome has raised young."
  expect ending(colony_of([starved, dried])).brief == "Frome has failed."
}

test "after a short rain, Kumpupintil's last notice says why 53 nests were lost" {
  world = after_rain_on_kumpupintil(100)
  [colony] = world.shore(:kumpupintil).colonies else panic("there should be one colony")
  expect ending(colony).full
    == "44 young have flown from Kumpupintil, but 53 pairs had to walk away: 47 because the lake dried, and 6 because the shrimp gave out."
}

test "each of two overlapping colonies is announced once as it begins, and once as it ends" {
  var world = woods_with_three_nests(15, 50), crier = Crier(), notices = List<(Int, Text)>()
  for day in 0..60 {
    for bulletin in crier.fresh_bulletins(world.shores) { notices.push((day, bulletin.full)) }
    pass_days(edit world, 1)
  }

  expect notices == [
    (0, "The first eggs are laid at Woods."),
    (1, "The first eggs are laid at Woods."),
    (35, "104 young stilts have flown from Woods."),
    (51, "196 young stilts have flown from Woods."),
  ]
}

test "a colony's end is announced even if its ring is taken over at once" {
  var shore = Shore(:woods), crier = Crier()
  nests = List.filled_by(52, _ => nest_on(edit shore, 2))
  for nest in nests[1..] { shore.end_nest(nest, :raised(1207)) }
  for _ in 0..4 {
    shore.end_nest(nest_on(edit shore, 3), :abandoned(1208, :lake_dried))
  }

  // Four colonies have begun and ended since the crier last looked, and one has only begun.
  expect crier.fresh_bulletins([shore]).size == 9

  shore.end_nest(nests[0], :raised(1209))
  _ = nest_on(edit shore, 3)
  expect crier.fresh_bulletins([shore]).map(bulletin => bulletin.full)
    == ["104 young stilts have flown from Woods.", "The first eggs are laid at Woods."]
  expect crier.fresh_bulletins([shore]).is_empty()
}
