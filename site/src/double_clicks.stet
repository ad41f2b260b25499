// A lake's name slides away once it's clicked, so the second half of a double click would land on
// something else. So for half a second, a press within 30 pixels of that click is ignored.
import browser

// Where in the window a name was clicked or tapped, if that was in the last half second.
var name_click: (F64, F64)? = none

// This is about the latest press, however long that's held.
pub var is_press_ignored = false

// These listeners hear a press, and the click that ends it, before whatever it lands on does.
pub fn listen(page: HTMLElement) {
  page.on_pointerdown(
    event => @is_press_ignored =
      @name_click is some((x, y)) and (event.client_x - x).hypot(event.client_y - y) <= 30.0,
    capture: true,
  )

  // A click that's made by a key has a `detail` of 0.
  page.on_click(
    event => if @is_press_ignored and event.detail > 0 { event.stop_propagation() },
    capture: true,
  )
}

// A name that's chosen by a key has a `click_count` of 0, and leads to no second press.
pub fn click_name(event: PointerEvent) {
  if event.click_count > 0 { remember_click(event.client_x, event.client_y) }
}

action remember_click(x: F64, y: F64) {
  restart if running

  @name_click = (x, y)
  await sleep(500ms)
  @name_click = none
}
