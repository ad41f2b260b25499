// The canvas, the loop that draws on it, and what the pointer does there.
import browser
import gpu
import graphics
import shading { vec2 }
import extra/gestures
import ./game
import ./scene/scene { Scene }
import ./viewpoint

var screen: HTMLCanvasElement? = none
var has_gpu: Bool? = none
var pointers = gestures.Pointers.new()

// Where in the window the viewer is pressing to make rain.
var hand: shading.Vec2? = none

// A browser may take its GPU away, as after a long sleep, and then have none for a while.
task find_gpu {
  loop {
    @has_gpu = await gpu.start()
    if @has_gpu == true {
      await gpu.lost()
      @has_gpu = none
    }

    await sleep(2s)
  }
}

task play {
  run while @has_gpu == true and @screen is some(canvas)

  var scene = Scene()
  var last_frame = await Window.next_frame()
  loop {
    now = await Window.next_frame()

    // A hidden tab gets no frames, so the gap is limited.
    seconds = F32(min(now - last_frame, 250.0) / 1000.0)
    last_frame = now
    viewpoint.pass_seconds(seconds)
    hold_storm()
    hours = game.pass_seconds(seconds)
    scene.follow(game.weather.storms(), seconds, hours)
    graphics.resize_to_display(canvas)
    scene.draw(canvas, game.world, game.troupe, game.now, viewpoint.camera, F32(now / 1000.0))
  }
}

// Rain can't be taken back, so a finger makes none until it's plain that no second one is coming.
action wait_for_pinch() {
  restart if running

  await sleep(250ms)
}

// The main button or one finger makes rain. Any other button, or two fingers, moves the map.
fn press(event: PointerEvent) {
  @pointers.press(event)
  if @pointers.count() == 1 and event.button == 0 and not event.shift {
    if event.touch { wait_for_pinch() }
    move_hand(event)
  } else {
    let_go()
  }
}

fn move(event: PointerEvent) {
  motion = @pointers.move(event) else return
  if @hand is none { viewpoint.drag(motion) } else { move_hand(event) }
}

fn move_hand(event: PointerEvent) {
  @hand = vec2(F32(event.x), F32(event.y))
  hold_storm()
}

fn hold_storm() {
  if @hand is some(point) and not wait_for_pinch.running {
    game.hold_storm(viewpoint.camera.to_map(point))
  }
}

fn let_go() {
  @hand = none
  game.let_go_of_storm()
}

pub view Stage() {
  <canvas
    role="img"
    aria-label="A desert continent with ten salt lakes. Press and drag to make rain."
    on.mount={@screen = element}
    on.pointerdown={press(event)}
    on.pointermove={move(event)}
    on.pointerup={
      @pointers.lift(event)

      // A tap makes rain, however short it was.
      wait_for_pinch.stop()
      hold_storm()
      let_go()
    }
    on.pointercancel={
      @pointers.cancel(event)
      let_go()
    }
    on.wheel.prevent={viewpoint.turn_wheel(event)}
    on.contextmenu.prevent={}
  ></canvas>
  if @has_gpu == false { <p class="no-gpu">"This page needs WebGPU."</p> }
}
