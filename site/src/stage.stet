// The canvas, the loop that draws on it, and what the pointer does there.
import browser
import gpu
import graphics
import shading { vec2 }
import extra/gestures
import ./game
import ./scene/scene { Scene }
import ./viewpoint

var screen: HTMLCanvasElement? = none
var has_gpu: Bool? = none
var pointers = gestures.Pointers.new()

// Where in the window the viewer is pressing to make rain.
var hand: shading.Vec2? = none

// One finger by itself neither makes rain nor moves the map, if it's on a lake's name or its press
// is ignored. It may still be half of a pinch.
var is_finger_idle = false

// Where in the window a name was clicked or tapped, if that was in the last half second.
var name_click: (F64, F64)? = none
var is_press_ignored = false

// A browser may take its GPU away, as after a long sleep, and then have none for a while.
task find_gpu {
  loop {
    @has_gpu = await gpu.start()
    if @has_gpu == true {
      await gpu.lost()
      @has_gpu = none
    }

    await sleep(2s)
  }
}

task play {
  run while @has_gpu == true and @screen is some(canvas)

  var scene = Scene()
  var last_frame = await Window.next_frame()
  loop {
    now = await Window.next_frame()

    // A hidden tab gets no frames, so the gap is limited.
    seconds = F32(min(now - last_frame, 250.0) / 1000.0)
    last_frame = now
    viewpoint.pass_seconds(seconds)
    hold_storm()
    hours = game.pass_seconds(seconds)
    scene.follow(game.weather.storms(), seconds, hours)
    graphics.resize_to_display(canvas)
    scene.draw(canvas, game.world, game.troupe, game.now, viewpoint.camera, F32(now / 1000.0))
  }
}

// Rain can't be taken back, so a finger makes none until it's plain that no second one is coming.
action wait_for_pinch() {
  restart if running

  await sleep(250ms)
}

action note_name_click(x: F64, y: F64) {
  restart if running

  @name_click = (x, y)
  await sleep(500ms)
  @name_click = none
}

// A name slides away once it's clicked, so the second half of a double click would land on
// something else. These listeners hear a press, and the click that ends it, before that does.
pub fn ignore_double_clicks(page: HTMLElement) {
  page.on_pointerdown(
    event => @is_press_ignored =
      @name_click is some((x, y)) and (event.client_x - x).hypot(event.client_y - y) <= 30.0,
    capture: true,
  )

  // A click that's made by a key has a `detail` of 0.
  page.on_click(
    event => if @is_press_ignored and event.detail > 0 { event.stop_propagation() },
    capture: true,
  )
}

// The main button or one finger makes rain. Any other button, or two fingers, moves the map.
fn press(event: PointerEvent) {
  if @is_press_ignored {
    if event.touch { touch_idly(event) }
    return
  }

  @pointers.press(event)
  @is_finger_idle = false
  is_alone = @pointers.count() == 1 and not wait_for_pinch.running
  if is_alone and event.button == 0 and not event.shift {
    if event.touch { wait_for_pinch() }
    move_hand(event)
  } else {
    let_go()
  }
}

fn touch_idly(event: PointerEvent) {
  @pointers.press(event)
  @is_finger_idle = @pointers.count() == 1
  let_go()
}

// A finger on a panel may be half of a pinch too, unless a storm has already begun.
fn touch_panel() {
  if @hand is none or wait_for_pinch.running {
    let_go()
    wait_for_pinch()
  }
}

fn move(event: PointerEvent) {
  motion = @pointers.move(event) else return
  if @is_finger_idle { return }
  if @hand is none { viewpoint.drag(motion) } else { move_hand(event) }
}

fn move_hand(event: PointerEvent) {
  @hand = vec2(F32(event.x), F32(event.y))
  hold_storm()
}

fn hold_storm() {
  if @hand is some(point) and not wait_for_pinch.running {
    game.hold_storm(viewpoint.camera.to_map(point))
  }
}

fn let_go() {
  @hand = none
  game.let_go_of_storm()
}

// `children` are the names on the map. The canvas keeps hold of a pointer that's pressed on it
// because it has an `on.pointermove`, and the names have none so that they still get their clicks.
pub view Stage(children: view()) {
  <div
    class="stage"
    on.pointermove={move(event)}
    on.pointerup={
      @pointers.lift(event)

      // A tap makes rain, however short it was.
      wait_for_pinch.stop()
      hold_storm()
      let_go()
    }
    on.pointercancel={
      @pointers.cancel(event)
      wait_for_pinch.stop()
      let_go()
    }
    on.wheel.prevent={viewpoint.turn_wheel(event)}
  >
    <canvas
      role="img"
      aria-label="A desert continent with ten salt lakes. Press and drag to make rain."
      on.mount={@screen = element}
      on.pointerdown={press(event)}
      on.pointermove={}
      on.contextmenu.prevent={}
    ></canvas>
    <div
      role="presentation"
      on.pointerdown={if event.touch { touch_idly(event) }}
      on.click={if event.click_count > 0 { note_name_click(event.client_x, event.client_y) }}
    >
      children()
    </div>
  </div>
  if @has_gpu == false { <p class="no-gpu">"This page needs WebGPU."</p> }
}

// Whatever else lies over the map goes in here, so that the stage hears of every finger.
pub view Panels(children: view()) {
  <div on.pointerdown={if event.touch { touch_panel() }} on.pointerup={wait_for_pinch.stop()}>
    children()
  </div>
}
