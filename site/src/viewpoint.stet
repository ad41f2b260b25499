// Where the viewer is looking.
import shading { vec2 }
import extra/gestures { Motion }
import ./game
import ./rules/atlas { Lake }
import ./rules/world { World }
import ./scene/camera { Camera }

pub type Subject = lake(Lake) | pair(id: Int)

// What the viewer has chosen to look at closely.
pub var subject: Subject? = none

pub var camera = Camera {}

// The camera glides toward this.
var goal = Camera {}

// No style sheet has this height. It's a little more than three notices of two lines each come to
// in the strip, and a test checks that a lake's rings clear those.
const pixels_for_notices: F32 = 152

// On an upright phone, a lake has to fit between the strip of notices and its card. In card.css
// that's at most 38% of the window high, and just under 60 pixels from the bottom.
fn fit_window() {
  (width, height) = Window.size()
  @goal.window = vec2(F32(max(width, 1)), F32(max(height, 1)))
  is_squeezed = @subject is some(:lake(_)) and width <= 700 and width <= height
  @goal.top_margin = if is_squeezed { pixels_for_notices } else { 0 }
  @goal.bottom_margin = if is_squeezed { @goal.window.y * 0.38 + 60 } else { 0 }
}

pub fn pass_seconds(seconds: F32) {
  fit_window()
  @camera.window = @goal.window
  if @subject is some(:pair(id)) and game.troupe.couples.get(id) is some(couple) {
    // The camera moves along with the bird, or a glide would always lag behind it.
    was = @goal.center
    @goal.look_at(couple.birds[0].at)
    @camera.center += @goal.center - was
  }

  @camera.glide_toward(@goal, seconds)
}

// The map sticks to the fingers, so this doesn't glide.
pub fn drag(motion: Motion) {
  to = vec2(F32(motion.x), F32(motion.y))
  @camera.drag(to - vec2(F32(motion.dx), F32(motion.dy)), to, F32(motion.scale))
  @goal = @camera
  if motion.pointer_count > 0 { stop_following() }
}

pub fn turn_wheel(event: PointerEvent) { drag(gestures.wheel(event, always_zooms: true)) }

pub fn zoom_by(scale: F32) { @goal.drag(@goal.focus(), @goal.focus(), scale) }

// Takes one step across the map, of which there are five to the window's shorter side.
pub fn step(east: F32, south: F32) {
  middle = @goal.window / 2
  @goal.drag(middle + vec2(east, south) * (min(@goal.window.x, @goal.window.y) / 5), middle, 1)
  stop_following()
}

fn stop_following() {
  if @subject is some(:pair(_)) { @subject = none }
}

pub fn show_whole_map() {
  @subject = none
  zoom_by(0)
}

pub fn visit(lake: Lake) {
  // Looking changes nothing in the weather, and does neither of the things that change the world.
  claim identical(game.weather, old game.weather)
  claim never uses World.pass_hour
  claim never uses World.send_pair

  @subject = :lake(lake)
  fit_window()
  @goal.close_in(vec2(F32(lake.x), F32(lake.y)), F32(lake.radius) * 2.6 + 300)
}

// Picks a new pair at random. It's one of those at this lake if there are any, and otherwise one
// that's away from the coast if any is.
pub fn follow_a_pair(near: Lake? = none) {
  claim @subject is some(:pair(_)) and @subject != old @subject
  claim identical(game.weather, old game.weather)
  claim never uses World.pass_hour
  claim never uses World.send_pair

  pairs = game.world.flock.pairs.filter(pair => @subject != some(:pair(pair.id)))
  var choices = pairs.filter(pair => pair.activity.place() is :lake(lake) and lake == near)
  if choices.is_empty() {
    choices = pairs.filter(pair => pair.activity is not :resting(_))
  }

  if choices.is_empty() { choices = pairs }
  follow(choices[Random.below(choices.size)].id)
}

// Goes to the pair that was sent last, or from one sent pair to the one that was sent before it.
pub fn follow_a_sent_pair() {
  claim identical(game.weather, old game.weather)
  claim never uses World.pass_hour
  claim never uses World.send_pair

  followed = if @subject is some(:pair(id)) { id } else { none }
  if game.sent_pairs.next_after(followed) is some(id) { follow(id) }
}

fn follow(id: Int) {
  claim @subject == some(:pair(id)) and identical(game.weather, old game.weather)

  @subject = :pair(id)
  fit_window()

  // No bird has a place on the map until the first frame.
  if game.troupe.couples.get(id) is some(couple) { @goal.close_in(couple.birds[0].at, 520) }
}
