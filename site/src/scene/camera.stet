// The part of the map that the window shows.
import shading { Camera2d, Vec2, clamp, exp, vec2 }

pub const most_zoom: F32 = 9

// Zoomed all the way out, the window is centered here and shows at least this much.
const middle = vec2(2070, 1730)
const whole_map = vec2(4100, 3380)

// `window` is in CSS pixels, and so are the margins, which are left to panels.
pub data Camera {
  center: Vec2 = middle,
  zoom: F32 = 1,
  window: Vec2 = vec2(1280, 800),
  top_margin: F32 = 0,
  bottom_margin: F32 = 0,
}

// Where in the window `center` is shown, which is halfway between the margins.
pub fn Camera.focus(self) -> Vec2 { (@window + vec2(0, @top_margin - @bottom_margin)) / 2 }

pub fn Camera.km_per_point(self) -> F32 {
  max(whole_map.x / @window.x, whole_map.y / @window.y) / @zoom
}

pub fn Camera.view(self) -> Camera2d {
  Camera2d { top_left: @to_map(Vec2.zero()), size: @window * @km_per_point() }
}

pub fn Camera.to_map(self, point: Vec2) -> Vec2 { @center + (point - @focus()) * @km_per_point() }

pub fn Camera.to_window(self, at: Vec2) -> Vec2 { (at - @center) / @km_per_point() + @focus() }

// Zooms by `scale`, and moves the map so that what was at `from` in the window is now at `to`.
pub fn Camera.drag(edit self, from: Vec2, to: Vec2, scale: F32) {
  held = @to_map(from)
  @zoom = clamp(@zoom * scale, 1, most_zoom)
  @look_at(@center + held - @to_map(to))
}

// Zooms until this many kilometers just fit between the margins, and centers them.
pub fn Camera.close_in(edit self, at: Vec2, km: F32) {
  room = min(@window.x, @window.y - @top_margin - @bottom_margin)
  @zoom = clamp(@zoom * @km_per_point() * room / km, 1, most_zoom)
  @look_at(at)
}

// The further out the camera is, the nearer to the middle it has to stay, so the map can't be lost.
pub fn Camera.look_at(edit self, at: Vec2) {
  slack = whole_map * (0.56 * (1 - 1 / @zoom))
  @center = at.max(middle - slack).min(middle + slack)
}

// The width of the view is eased, and not the zoom, so that the goal moves straight to its place.
pub fn Camera.glide_toward(edit self, goal: Camera, seconds: F32) {
  progress = 1 - exp(-5 * seconds)
  @center = @center.mix(goal.center, progress)
  @zoom = 1 / shading.mix(1 / @zoom, 1 / goal.zoom, progress)
  @top_margin = shading.mix(@top_margin, goal.top_margin, progress)
  @bottom_margin = shading.mix(@bottom_margin, goal.bottom_margin, progress)
}

test "zooming keeps the place under the pointer where it is" {
  var camera = Camera {}
  pointer = vec2(700, 300)
  before = camera.to_map(pointer)
  camera.drag(pointer, pointer, 3)
  expect camera.zoom == 3 and (camera.to_window(before) - pointer).length() < 0.01
}

test "zooming all the way out shows the whole map again" {
  var camera = Camera { center: vec2(900, 900), zoom: 5 }
  camera.drag(vec2(0, 0), vec2(40, 40), 0)
  expect camera == Camera {}
}
