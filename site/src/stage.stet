// The canvas and what lies over it. These views only pass on what the pointers do, and presses.stet
// says what that means.
import browser
import ./double_clicks
import ./frames
import ./presses
import ./viewpoint

// `children` are the names on the map. The canvas keeps hold of a pointer that's pressed on it
// because it has an `on.pointermove`, and the names have none so that they still get their clicks.
pub view Stage(children: view()) {
  <div
    class="stage"
    on.pointermove={presses.move(event)}
    on.pointerup={presses.lift(event)}
    on.pointercancel={presses.cancel(event)}
    on.wheel.prevent={viewpoint.turn_wheel(event)}
  >
    <canvas
      role="img"
      aria-label="A desert continent with ten salt lakes. Press and drag to make rain."
      on.mount={frames.draw_on(element)}
      on.pointerdown={presses.press_ground(event)}
      on.pointermove={}
      on.contextmenu.prevent={}
    ></canvas>
    <div
      role="presentation"
      on.pointerdown={presses.press_name(event)}
      on.click={double_clicks.click_name(event)}
    >
      children()
    </div>
  </div>
  if frames.has_gpu == false { <p class="no-gpu">"This page needs WebGPU."</p> }
}

// Whatever else lies over the map goes in here, so that every finger is heard.
pub view Panels(children: view()) {
  <div on.pointerdown={presses.press_panel(event)} on.pointerup={presses.lift_from_panel()}>
    children()
  </div>
}
