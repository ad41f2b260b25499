// The name of each lake, with a badge that says how it's doing. Pressing one goes there.
import math { pi }
import page
import shading { Vec2 }
import ../game
import ../rules/atlas { Lake }
import ../scene/camera { Camera }
import ../scene/pan { Pan }
import ../viewpoint
import ./badges { Badge, Label, Patch, Slot }
import ./survey { Survey }

// What's written at a lake. `anchor` is where on the map the top of its name goes, which is just
// south of its rings. `badge` is empty if there's nothing to say.
data Caption { lake: Lake, anchor: Vec2, badge: Text, is_warning: Bool }

// `at` is where in the window the name goes, and `slot` is none if there's no room for the badge.
data PlacedCaption { caption: Caption, at: Vec2, slot: Slot? }

// The width and height of a name and of its badge, in pixels.
data Sizes { name: (Int, Int) = (0, 0), badge: (Int, Int) = (0, 0) }

pub view Labels() {
  var sizes = Map.of(Lake.all, lake => (lake, Sizes {}))
  live captions = Lake.all.map(lake => caption_of(lake))
  live badge_texts = @captions.map(caption => caption.badge)
  live camera = viewpoint.camera
  live window_size = @camera.window
  live layout = lay_out(@captions, @sizes, @camera)

  // Only the browser knows how large its text comes out. This is over before it shows anything.
  task measure {
    run while @badge_texts.any(text => text != "")
    restart on @badge_texts, @window_size

    await next_draw()
    @sizes = Map.of(Lake.all, lake => (lake, sizes_of(lake)))
  }

  for placed in @layout key placed.caption.lake {
    <LakeButton caption={placed.caption} at={placed.at} slot={placed.slot}/>
  }
}

fn caption_of(lake: Lake) -> Caption {
  survey = Survey.of(game.world, game.forecast, lake)
  Caption {
    lake,
    anchor: Pan.dry(lake).on_ridge(pi / 2, game.world.shore(lake).ridges_used()),
    badge: survey.badge_text(),
    is_warning: survey.nests_at_risk() > 0,
  }
}

fn lay_out(captions: [Caption], sizes: Map<Lake, Sizes>, camera: Camera) -> List<PlacedCaption> {
  labels = captions.map(caption => label_of(caption, sizes[caption.lake], camera))
  window =
    patch_of(camera.window * shading.vec2(0.5, 0), (whole(camera.window.x), whole(camera.window.y)))
  slots = badges.arrange(labels, window)
  List.filled_by(captions.size, k => PlacedCaption {
    caption: captions[k],
    at: camera.to_window(captions[k].anchor),
    slot: slots[k],
  })
}

fn label_of(caption: Caption, sizes: Sizes, camera: Camera) -> Label {
  badge = Badge { width: sizes.badge.0, height: sizes.badge.1, is_warning: caption.is_warning }
  Label {
    name: patch_of(camera.to_window(caption.anchor), sizes.name),
    badge: if caption.badge == "" { none } else { badge },
  }
}

fn sizes_of(lake: Lake) -> Sizes {
  Sizes { name: size_of(lake, ".name"), badge: size_of(lake, ".lake-badge") }
}

fn size_of(lake: Lake, part: Str) -> (Int, Int) {
  box = page.rect("[aria-label='{lake.title}'] > {part}") else return (0, 0)
  (box.width.ceil().to_int_clamped(), box.height.ceil().to_int_clamped())
}

fn whole(pixels: F32) -> Int { pixels.round().to_int_clamped() }

fn patch_of(top: Vec2, size: (Int, Int)) -> Patch {
  Patch { x: whole(top.x), y: whole(top.y), width: size.0, height: size.1 }
}

view LakeButton(caption: Caption, at: Vec2, slot: Slot?) {
  <button
    class="plain label"
    aria-label={caption.lake.title}
    style.left="{at.x.round_to(1)}px"
    style.top="{at.y.round_to(1)}px"
    on.click={viewpoint.visit(caption.lake)}
  >
    <span class="name">{caption.lake.title}</span>
    // A badge that's empty or has no slot is only hidden. If it went from under a finger, the
    // stage would lose that finger.
    <span
      class="lake-badge"
      class.at-risk={caption.is_warning}
      class.above={slot?.is_above else false}
      class.no-room={slot is none}
      style.margin-left="{slot?.shift else 0}px"
      hidden={caption.badge == ""}
    >
      {caption.badge}
    </span>
  </button>
}
