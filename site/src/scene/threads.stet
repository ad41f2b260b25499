// The thread that each flight leaves on the map. Its color says why the pair flew.
import gpu
import graphics as g
import shading { Rgb, Vec4, exp, mix, saturate, smoothstep, srgb, white }
import ../rules/activity { Errand }
import ../rules/calendar { hours_per_day }
import ./flight_path { Journey, Path }
import ./instant { Instant }
import ./paint { Lens }

const segments = 24

const pale_blue = srgb(0xbfeaff)
pub const gold = srgb(0xffd84f)
pub const ink = srgb(0x24101f)

// A thread's color, and the days that it lasts. Those that say how a colony ended last longest.
table style(errand: Errand) -> (Rgb, F32) {
  :chasing_rain                  => (white, 70)
  :moving_on                     => (pale_blue, 45)
  :raised_young or :first_flight => (gold, 720)
  :walked_away                   => (ink, 720)
}

// `head` is how much of the path has been flown.
data Thread { path: Path, head: F32, color: Rgb, opacity: F32, fresh_opacity: F32 }

fn Thread.of(journey: Journey, now: Instant) -> Thread {
  (color, days) = style(journey.errand)
  age = max(now.hours_since(journey.lands), 0)

  // A few strong threads among many faint ones keep a bundle from blurring into a band.
  strand = 0.06 + shading.fract(journey.path.to.x * 7).powi(4)

  // The eye needs more of a dark thread than of a light one to see it as well.
  boldness = if journey.errand is :walked_away { strand * 1.5 + 0.3 } else { strand }
  Thread {
    path: journey.path,
    head: journey.progress(now),
    color,
    opacity: 0.42 * boldness * smoothstep(days * hours_per_day, 0, age),
    fresh_opacity: 0.14 * exp(-age / 130),
  }
}

pub fn draw(edit pass: g.RenderPass, journeys: [Journey], now: Instant, lens: Lens) {
  if journeys.is_empty() { return }
  threads = gpu.Buffer.of(journeys.map(journey => Thread.of(journey, now)))
  pass.draw(
    :triangle_strip,
    2 * (segments + 1),
    journeys.size,
    :alpha,
    (corner, index) => (try threads.items().get(index)).corner(corner, lens),
    (_, (side, opacity), index) => {
      (try threads.items().get(index)).color.with_alpha(opacity * saturate(1.4 - side.abs() * 1.4))
    },
  )
}

// A corner of the ribbon, which side of it that's on, and how strong the thread is there. A thread
// is brightest just behind its birds, and fades at its ends so as not to hide the lakes.
fn Thread.corner(self, corner: Size, lens: Lens) -> (Vec4, (F32, F32)) {
  along = F32(corner / 2) / segments
  side = F32(corner % 2) * 2 - 1
  progress = along * @head
  across = @path.heading(progress).perpendicular() * (side * (lens.point * 0.55 + lens.pixel * 0.5))
  km_from_ends = min(progress, 1 - progress) * (@path.to - @path.from).length()
  opacity = (@opacity + @fresh_opacity * mix(0.3, 1, along)) * smoothstep(0, 260, km_from_ends)
  (lens.view.project(@path.point(progress) + across), (side, opacity))
}
