// The name of each lake, with a word on how it's doing. Pressing one goes there.
import math { pi }
import page
import shading { Vec2 }
import ../game
import ../rules/atlas { Lake }
import ../scene/pan { Pan }
import ../viewpoint
import ./badges { Badge, Patch, Place }
import ./survey { Survey }

// The width and height of a name and of its badge, in pixels.
data Sizes { name: (Int, Int) = (0, 0), badge: (Int, Int) = (0, 0) }

pub view Labels() {
  // Each of these lists has an item for each lake.
  var sizes = Lake.all.map(_ => Sizes {})
  live surveys = Lake.all.map(lake => Survey.of(game.world, game.forecast, lake))
  live headlines = @surveys.map(survey => survey.headline())
  live anchors = Lake.all.map(lake => anchor_of(lake))
  live window_size = viewpoint.camera.window
  live places = badges.arrange(
    Lake.all.map(lake => outline(@anchors[Int(lake)], @sizes[Int(lake)], @surveys[Int(lake)])),
    patch_of(@window_size * shading.vec2(0.5, 0), (whole(@window_size.x), whole(@window_size.y))),
  )

  // Only the browser knows how large its text comes out. This is over before it shows anything.
  task measure {
    run while @headlines.any(headline => headline != "")
    restart on @headlines, @window_size

    await next_draw()
    @sizes = Lake.all.map(lake => Sizes {
      name: size_of(lake, ".name"),
      badge: size_of(lake, ".headline"),
    })
  }

  for lake in Lake.all {
    <Label
      lake={lake}
      at={@anchors[Int(lake)]}
      headline={@headlines[Int(lake)]}
      is_warning={@surveys[Int(lake)].nests_at_risk() > 0}
      place={@places[Int(lake)]}
    />
  }
}

// Where the top of a lake's name is in the window, which is just south of its rings.
fn anchor_of(lake: Lake) -> Vec2 {
  rings = game.world.shore(lake).ridges_used()
  viewpoint.camera.to_window(Pan.dry(lake).on_ridge(pi / 2, rings))
}

fn size_of(lake: Lake, part: Str) -> (Int, Int) {
  box = page.rect("[aria-label='{lake.title}'] > {part}") else return (0, 0)
  (box.width.ceil().to_int_clamped(), box.height.ceil().to_int_clamped())
}

fn whole(pixels: F32) -> Int { pixels.round().to_int_clamped() }

fn patch_of(top: Vec2, size: (Int, Int)) -> Patch {
  Patch { x: whole(top.x), y: whole(top.y), width: size.0, height: size.1 }
}

fn outline(at: Vec2, sizes: Sizes, survey: Survey) -> badges.Label {
  badge = Badge {
    width: sizes.badge.0,
    height: sizes.badge.1,
    is_warning: survey.nests_at_risk() > 0,
  }

  badges.Label {
    name: patch_of(at, sizes.name),
    badge: if survey.headline() == "" { none } else { badge },
  }
}

view Label(lake: Lake, at: Vec2, headline: Str, is_warning: Bool, place: Place?) {
  <button
    class="plain label"
    aria-label={lake.title}
    style.left="{at.x.round_to(1)}px"
    style.top="{at.y.round_to(1)}px"
    on.click={viewpoint.visit(lake)}
  >
    <span class="name">{lake.title}</span>
    // A badge that's empty or has no place is only hidden. If it went from under a finger, the
    // stage would lose that finger.
    <span
      class="headline"
      class.at-risk={is_warning}
      class.above={place?.is_above else false}
      class.no-room={place is none}
      style.margin-left="{place?.shift else 0}px"
      hidden={headline == ""}
    >
      {headline}
    </span>
  </button>
}
