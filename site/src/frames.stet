// Finds the GPU, and at each frame moves the world on and draws it.
import browser
import gpu
import graphics
import ./game
import ./presses
import ./scene/scene { Scene }
import ./viewpoint

var screen: HTMLCanvasElement? = none

// This is none until the browser has answered.
pub var has_gpu: Bool? = none

pub fn draw_on(canvas: HTMLCanvasElement) { @screen = canvas }

// A browser may take its GPU away, as after a long sleep, and then have none for a while.
task find_gpu {
  loop {
    @has_gpu = await gpu.start()
    if @has_gpu == true {
      await gpu.lost()
      @has_gpu = none
    }

    await sleep(2s)
  }
}

task play {
  run while @has_gpu == true and @screen is some(canvas)

  var scene = Scene()
  var last_frame = await Window.next_frame()
  loop {
    now = await Window.next_frame()

    // A hidden tab gets no frames, so the gap is limited.
    seconds = F32(min(now - last_frame, 250.0) / 1000.0)
    last_frame = now
    viewpoint.pass_seconds(seconds)
    presses.hold_storm()
    hours = game.pass_seconds(seconds)
    scene.follow(game.weather.storms(), seconds, hours)
    graphics.resize_to_display(canvas)
    scene.draw(canvas, game.world, game.troupe, game.now, viewpoint.camera, F32(now / 1000.0))
  }
}
