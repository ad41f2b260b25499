// The thread that each flight leaves on the map. Its color says why the pair flew.
import gpu
import graphics as g
import shading { Rgb, Vec4, exp, saturate, smoothstep, srgb, white }
import ../rules/activity { Errand }
import ./flight_path { Journey, Path }
import ./instant { Instant }
import ./paint { Lens }

const segments = 24

const pale_blue = srgb(0xbfeaff)
pub const gold = srgb(0xffd84f)
pub const ink = srgb(0x24101f)

// A thread's color and its strength. The eye needs more of a dark thread than of a light one.
table style(errand: Errand) -> (Rgb, F32) {
  :chasing_rain                  => (white, 0.3)
  :moving_on                     => (pale_blue, 0.22)
  :raised_young or :first_flight => (gold, 0.5)
  :walked_away                   => (ink, 0.95)
}

// `head` is how much of the path has been flown, and `age` is the hours since the pair landed.
data Thread { path: Path, head: F32, color: Rgb, opacity: F32, age: F32 }

fn Thread.of(journey: Journey, now: Instant) -> Thread {
  (color, strength) = style(journey.errand)
  age = max(now.hours_since(journey.lands), 0)

  // A few strong threads among many faint ones keep a bundle from blurring into a band.
  strand = 0.1 + 0.9 * shading.fract(journey.path.to.x * 7).powi(4)
  Thread {
    path: journey.path,
    head: if age > 0 { 1 } else { journey.progress(now) },
    color,
    opacity: strength * strand * smoothstep(F32(journey.hours_remembered()), 0, age),
    age,
  }
}

pub fn draw(edit pass: g.RenderPass, journeys: [Journey], now: Instant, lens: Lens) {
  if journeys.is_empty() { return }
  threads = gpu.Buffer.of(journeys.map(journey => Thread.of(journey, now)))
  pass.draw(
    :triangle_strip,
    2 * (segments + 1),
    journeys.size,
    :alpha,
    (corner, index) => (try threads.items().get(index)).corner(corner, lens),
    (_, (side, opacity), index) => {
      (try threads.items().get(index)).color.with_alpha(opacity * saturate(1.4 - side.abs() * 1.4))
    },
  )
}

// A corner of the ribbon, which side of it that's on, and how strong the thread is there. A thread
// is brightest just behind its birds, and fades at its ends.
fn Thread.corner(self, corner: Size, lens: Lens) -> (Vec4, (F32, F32)) {
  along = F32(corner / 2) / segments
  side = F32(corner % 2) * 2 - 1
  progress = along * @head
  across = @path.heading(progress).perpendicular() * (side * (lens.point * 0.55 + lens.pixel * 0.5))
  km_from_ends = min(progress, 1 - progress) * (@path.to - @path.from).length()
  opacity = (@opacity + 0.16 * exp(-@age / 40) * along * along) * smoothstep(0, 140, km_from_ends)
  (lens.view.project(@path.point(progress) + across), (side, opacity))
}
