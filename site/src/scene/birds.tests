import ../rules/atlas { Coast }
import ../rules/world { World }
import ./camera { Camera }

// The birds of a new world, which are all on the coasts.
fn figures_seen(world: World, camera: Camera) -> List<Figure> {
  (now, point) = (Instant { hour: 0 }, camera.km_per_point())
  var troupe = Troupe()
  troupe.follow(world, now, 0)
  pans = pan.pans_of(world)
  var crowd = Crowd { pans, now, lens: Lens { view: camera.view(), pixel: point, point, time: 0 } }
  for pair in world.flock.pairs { crowd.add_family(pair, troupe.couples[pair.id]) }
  crowd.figures
}

test "with the whole map showing, each coast has several stilts, which are large and stand apart" {
  camera = Camera { window: each(vec2(960, 600), vec2(390, 780), vec2(2560, 1440)) }
  figures = figures_seen(World(1), camera)
  for coast in Coast.all {
    middle = vec2(F32(coast.x), F32(coast.y))
    expect figures.count(figure => (figure.at - middle).length() < 280) >= 3
  }

  for figure in figures {
    expect figure.size / camera.km_per_point() > 13
    expect figures.count(other => (other.at - figure.at).length() < figure.size * 0.35) == 1
  }
}

test "from as close as a followed pair is seen, every bird on the coast is there" {
  var camera = Camera { window: each(vec2(960, 600), vec2(390, 780)) }
  camera.close_in(vec2(2745, 2870), 520)
  expect figures_seen(World(1), camera).size == 480
}
