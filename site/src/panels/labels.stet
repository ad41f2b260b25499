// The name of each lake, with a word on how it's doing. Pressing one goes there.
import math { pi }
import ../game
import ../rules/atlas { Lake }
import ../scene/pan { Pan }
import ../viewpoint
import ./survey { Survey }

pub view Labels() {
  for lake in Lake.all { <Label lake={lake}/> }
}

view Label(lake: Lake) {
  live survey = Survey.of(game.world, game.forecast, lake)
  live rings = game.world.shore(lake).ridges_used()
  live at = viewpoint.camera.to_window(Pan.dry(lake).on_ridge(pi / 2, @rings))

  <button
    class="plain label"
    aria-label={lake.title}
    style.left="{@at.x.round_to(1)}px"
    style.top="{@at.y.round_to(1)}px"
    on.click={viewpoint.visit(lake)}
  >
    <span class="name">{lake.title}</span>
    // An empty badge is only hidden. If it went from under a finger, the stage would lose that
    // finger.
    <span
      class="headline"
      class.at-risk={@survey.nests_at_risk() > 0}
      hidden={@survey.headline() == ""}
    >
      {@survey.headline()}
    </span>
  </button>
}
