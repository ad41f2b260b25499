// Where the viewer is looking.
import shading { vec2 }
import extra/gestures { Motion }
import ./rules/atlas { Lake }
import ./scene/camera { Camera }

pub type Subject = lake(Lake)

// What the viewer has chosen to look at closely.
pub var subject: Subject? = none

pub var camera = Camera {}

// The camera glides toward this.
var goal = Camera {}

pub fn pass_seconds(seconds: F32) {
  (width, height) = Window.size()
  @goal.window = vec2(F32(max(width, 1)), F32(max(height, 1)))
  @camera.window = @goal.window
  @camera.glide_toward(@goal, seconds)
}

// The map sticks to the fingers, so this doesn't glide.
pub fn drag(motion: Motion) {
  to = vec2(F32(motion.x), F32(motion.y))
  @camera.drag(to - vec2(F32(motion.dx), F32(motion.dy)), to, F32(motion.scale))
  @goal = @camera
}

pub fn zoom_by(scale: F32) { @goal.drag(@goal.window / 2, @goal.window / 2, scale) }

pub fn show_whole_map() {
  @subject = none
  zoom_by(0)
}

pub fn visit(lake: Lake) {
  @subject = :lake(lake)
  @goal.close_in(vec2(F32(lake.x), F32(lake.y)), F32(lake.radius) * 2.6 + 230)
}
