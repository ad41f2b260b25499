// What a press means. The main button or one finger makes rain. Any other button, Shift or a second
// finger moves the map.
import shading { Vec2, vec2 }
import extra/gestures
import ./double_clicks
import ./game
import ./viewpoint

// What the pointers that are down on the map are doing. `at` is a point in the window.
type Gesture =
  | raining(at: Vec2)
  // Rain can't be taken back, so a finger makes none until it's plain that no second one is coming.
  | about_to_rain(at: Vec2)
  // This is also the gesture when nothing is down, and for what's left when one finger is lifted.
  | moving_map
  // One finger is on a lake's name, or its press is ignored. It may still be half of a pinch.
  | idle

// The two fingers of a pinch may land this far apart.
const pinch_lag = 250ms

var gesture = Gesture.moving_map
var pointers = gestures.Pointers.new()

// Every gesture begins here. `is_idle` is for a press that may do nothing by itself.
fn gesture_for(event: PointerEvent, is_idle: Bool) -> Gesture {
  if @pointers.count() != 1 { return :moving_map }
  if is_idle { return :idle }
  if note_finger_on_panel.running or event.button != 0 or event.shift { return :moving_map }
  if event.touch { :about_to_rain(point_of(event)) } else { :raining(point_of(event)) }
}

pub fn press_ground(event: PointerEvent) { press(event, double_clicks.is_press_ignored) }

pub fn press_name(event: PointerEvent) { press(event, true) }

fn press(event: PointerEvent, is_idle: Bool) {
  // Only a finger can become half of a pinch.
  if is_idle and not event.touch { return }
  @pointers.press(event)
  @gesture = gesture_for(event, is_idle)
  match @gesture {
    :raining(_) => hold_storm()
    :about_to_rain(_) => rain_unless_pinched()
    :moving_map | :idle => game.let_go_of_storm()
  }
}

// A finger on a panel may be half of a pinch too, unless a storm has already begun.
pub fn press_panel(event: PointerEvent) {
  if not event.touch or @gesture is :raining(_) { return }
  stop_rain()
  note_finger_on_panel()
}

pub fn move(event: PointerEvent) {
  motion = @pointers.move(event) else return
  match @gesture {
    :raining(_) => @gesture = :raining(point_of(event))
    :about_to_rain(_) => @gesture = :about_to_rain(point_of(event))
    :moving_map => viewpoint.drag(motion)
    :idle => {}
  }

  hold_storm()
}

// A tap makes rain, however short it was.
pub fn lift(event: PointerEvent) {
  @pointers.lift(event)
  rule_out_pinch()
  hold_storm()
  stop_rain()
}

pub fn lift_from_panel() { rule_out_pinch() }

pub fn cancel(event: PointerEvent) {
  @pointers.cancel(event)
  stop_rain()
  rule_out_pinch()
}

// Call this at each frame too, since the map can glide under a pointer that's still.
pub fn hold_storm() {
  if @gesture is :raining(at) { game.hold_storm(viewpoint.camera.to_map(at)) }
}

fn stop_rain() {
  if @gesture is :raining(_) | :about_to_rain(_) { @gesture = :moving_map }
  game.let_go_of_storm()
}

fn rule_out_pinch() {
  note_finger_on_panel.stop()
  start_rain()
}

fn start_rain() {
  if @gesture is :about_to_rain(at) { @gesture = :raining(at) }
}

action rain_unless_pinched() {
  restart if running

  await sleep(pinch_lag)
  start_rain()
}

// While this runs, a press on the ground is taken for the other half of a pinch.
action note_finger_on_panel() {
  restart if running

  await sleep(pinch_lag)
}

fn point_of(event: PointerEvent) -> Vec2 { vec2(F32(event.x), F32(event.y)) }
