// The page: a canvas that fills the window, and the loop that draws on it.
import browser
import gpu
import graphics
import shading { vec2 }
import ./scene/camera { Camera }
import ./scene/scene { Scene }

var screen: HTMLCanvasElement? = none
var has_gpu: Bool? = none

// A browser may take its GPU away, as after a long sleep, and then have none for a while.
task find_gpu {
  loop {
    @has_gpu = await gpu.start()
    if @has_gpu == true {
      await gpu.lost()
      @has_gpu = none
    }

    await sleep(2s)
  }
}

task play {
  run while @has_gpu == true and @screen is some(canvas)

  scene = Scene()
  loop {
    now = await Window.next_frame()
    (width, height) = Window.size()
    graphics.resize_to_display(canvas)
    scene.draw(canvas, Camera { window: vec2(F32(width), F32(height)) }, F32(now / 1000.0))
  }
}

view Page() {
  <main>
    <canvas role="img" aria-label="A desert continent" on.mount={@screen = element}></canvas>
    if @has_gpu == false { <p>"This page needs WebGPU."</p> }
  </main>
}
