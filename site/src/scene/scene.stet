// The picture, drawn from the ground up. Everything here can be made again if the GPU is lost.
import browser
import graphics as g
import shading { Rgb, Vec2, black }
import ../rules/storm { Storm }
import ../rules/world { World }
import ./birds
import ./camera { Camera }
import ./clouds { Cloud }
import ./instant { Instant }
import ./lakes
import ./land { Land }
import ./paint { Lens, cover }
import ./pan
import ./rings
import ./ripples
import ./sea
import ./soil { Soil }
import ./streams { Streams }
import ./threads
import ./troupe { Troupe }

pub type Scene { land: Land, soil: Soil, streams: Streams, clouds: List<Cloud> = [] }

pub fn Scene.new() -> Scene { Scene { land: Land(), soil: Soil(), streams: Streams() } }

// `seconds` have passed for the viewer, and `hours` in the world.
pub fn Scene.follow(edit self, storms: [Storm], seconds: F32, hours: F32) {
  @clouds = clouds.follow(@clouds, storms, seconds)
  @soil.pass_hours(hours, @clouds)
}

pub fn Scene.draw(
  self,
  canvas: HTMLCanvasElement,
  world: World,
  troupe: Troupe,
  now: Instant,
  camera: Camera,
  time: F32,
) {
  frame = g.Frame.new(canvas)
  view = camera.view()
  lens = Lens { view, pixel: view.size.y / F32(frame.height), point: camera.km_per_point(), time }
  pans = pan.pans_of(world)
  frame.render_to_screen(black, (edit pass) => {
    pass.camera = view
    pass.fill(pixel => @ground_at(pixel.position_2d(), lens))

    // The threads pass under the lakes, which would otherwise be lost in them.
    threads.draw(edit pass, troupe.journeys, now, lens)
    lakes.draw(edit pass, pans, lens)
    @streams.draw(edit pass, world, pans, lens)
    rings.draw(edit pass, world.shores, now, lens)
    ripples.draw(edit pass, world.wetlands, @land, now, lens)
    birds.draw(edit pass, world.flock.pairs, troupe, pans, now, lens)
    clouds.draw(edit pass, @clouds, lens)
  })
}

fn Scene.ground_at(self, at: Vec2, lens: Lens) -> Rgb {
  shape = @land.shape.sample(land.uv_of(at))
  km_offshore = shape.r * -100
  water = sea.color_at(at, max(km_offshore, 0), lens)
  if km_offshore > lens.pixel { return water }

  painted = @land.colors.sample(land.uv_of(at))
  ground = land.grained(@soil.tint(painted.rgb(), at), painted.a, shape, at, lens)
  water.mix(ground, cover(km_offshore, lens.pixel))
}
