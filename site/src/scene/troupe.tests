import ../rules/atlas { Lake }
import ../rules/storm { Storm }

// Floods Kati Thanda, and calls `check` with the troupe before and after each hour.
fn watch(days: Int, check: fn(World, Troupe, Troupe)) {
  var world = World(1), troupe = Troupe()
  for hour in 0..days * 24 {
    storm = Storm { id: 0, at: Lake.kati_thanda.spot(), strength: if hour < 100 { 100 } else { 0 } }
    world.pass_hour([storm])
    before = copy troupe
    troupe.follow(world, Instant { hour: world.now }, 1)
    check(world, before, troupe)
  }
}

test "every pair is on the map, and no bird ever jumps" {
  set_time_limit(2m)
  watch(75, (world, before, after) => {
    expect after.couples.size == world.flock.pairs.size
    for id, couple in before.couples {
      moved = after.couples.get(id) else continue
      expect every mate in 0..2 { (moved.birds[mate].at - couple.birds[mate].at).length() < 40 }
    }
  })
}

test "a bird sits on its own nest, and its mate is in the water" {
  watch(25, (world, _, troupe) => {
    if world.now != 25 * 24 { return }
    pan = pan.pans_of(world)[0]
    nesting =
      world.flock.pairs.filter(pair => pair.activity.nest() is some(nest) and nest.laid < 20 * 24)
    expect nesting.size > 50
    for pair in nesting {
      nest = pair.activity.nest() else continue
      [sitter, mate] = troupe.couples[pair.id].birds
      expect (sitter.at - haunts.nest_site(:kati_thanda, 0, nest.site)).length() < 1
      expect pan.level_of(mate.at) < pan.waterline
    }
  })
}
