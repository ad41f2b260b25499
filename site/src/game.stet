// The running world, and the viewer's hand in it.
import shading { Vec2 }
import ./rules/atlas { Lake, Spot }
import ./rules/forecast { Forecast }
import ./rules/round { Round }
import ./rules/weather { Weather }
import ./rules/world { World }
import ./scene/instant { Instant }
import ./scene/troupe { Troupe }

// At the usual pace a day takes a second.
pub table Pace | label: Str | hours_per_second: F32 {
  paused       | "Pause"    | 0
  slow         | "Slow"     | 6
  usual        | "Play"     | 24
  fast         | "Fast"     | 96
}

const seed = 1

pub var world = World(seed)
pub var weather = opening_weather()
pub var forecast = Forecast.of(@world)
pub var troupe = Troupe()
pub var sent_pairs = Round()
pub var pace = Pace.usual
pub var has_made_rain = false

// How far the present is into the world's next hour.
var part_hour: F32 = 0
pub live now = Instant { hour: @world.now, part: @part_hour }

// The first storm shows the viewer what rain does.
fn opening_weather() -> Weather {
  var opening = Weather(seed)
  opening.pour(Spot { x: Lake.kati_thanda.x - 20, y: Lake.kati_thanda.y - 30 }, 56)
  opening
}

// Returns how many of the world's hours that took.
pub fn pass_seconds(seconds: F32) -> F32 {
  // Each of the world's hours gets the storms of that same hour, and of no later one.
  claim before World.pass_hour(_, storms) {
    last Weather.storms returned storms
      and Weather.pass_hour.calls.size == World.pass_hour.calls.size + 1
  }

  // Nor is the weather left ahead for the next frame.
  claim Weather.pass_hour.calls.size == World.pass_hour.calls.size

  hours = seconds * @pace.hours_per_second
  @part_hour += hours
  while @part_hour >= 1 {
    @weather.pass_hour()
    @world.pass_hour(@weather.storms())
    @sent_pairs.drop_finished(@world.flock.pairs)
    @part_hour -= 1
  }

  @forecast.follow(@world)
  @troupe.follow(@world, @now, hours)
  hours
}

fn spot_at(at: Vec2) -> Spot { Spot { x: at.x.to_int_clamped(), y: at.y.to_int_clamped() } }

pub fn hold_storm(at: Vec2) {
  @weather.hold(spot_at(at))
  @has_made_rain = true
}

pub fn rain_at(at: Vec2) {
  @weather.pour(spot_at(at), 20)
  @weather.is_wild = false
  @has_made_rain = true
}

pub fn let_go_of_storm() { @weather.let_go() }

pub fn send_pair(id: Int, choice: Lake?) {
  pair = @world.flock.pairs.first_where(pair => pair.id == id) else return
  @sent_pairs.note_choice(pair, choice)
  @world.send_pair(id, choice)
}

pub fn set_pace(chosen: Pace) { @pace = chosen }

pub fn toggle_wild_storms() { @weather.is_wild = not @weather.is_wild }
