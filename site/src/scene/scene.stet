// The picture, drawn from the ground up. Everything here can be made again if the GPU is lost.
import browser
import graphics as g
import shading { Rgb, Vec2, black }
import ./camera { Camera }
import ./land { Land }
import ./paint { Lens, cover }
import ./sea

pub type Scene { land: Land }

pub fn Scene.new() -> Scene { Scene { land: Land() } }

pub fn Scene.draw(self, canvas: HTMLCanvasElement, camera: Camera, time: F32) {
  frame = g.Frame.new(canvas)
  view = camera.view()
  lens = Lens { view, pixel: view.size.y / F32(frame.height), point: camera.km_per_point(), time }
  frame.render_to_screen(black, (edit pass) => {
    pass.camera = view
    pass.fill(pixel => @ground_at(pixel.position_2d(), lens))
  })
}

fn Scene.ground_at(self, at: Vec2, lens: Lens) -> Rgb {
  shape = @land.shape.sample(land.uv_of(at))
  km_offshore = shape.r * -100
  water = sea.color_at(at, max(km_offshore, 0), lens)
  if km_offshore > lens.pixel { return water }

  ground = land.grained(@land.colors.sample(land.uv_of(at)).rgb(), shape, at, lens)
  water.mix(ground, cover(km_offshore, lens.pixel))
}
