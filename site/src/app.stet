// The page: the map fills the window, and the panels lie over its sea.
import browser
import widgets/shortcuts
import widgets/tooltips { Tooltips }
import ./double_clicks
import ./game
import ./notices/notices { Notices }
import ./panels/controls { Controls, Hint }
import ./panels/flock_sheet { FlockSheet }
import ./panels/guide { Guide }
import ./panels/labels { Labels }
import ./panels/lake_card { LakeCard }
import ./panels/legend { Legend }
import ./panels/masthead { Masthead }
import ./panels/pair_card { PairCard }
import ./panels/record { Record }
import ./rules/weather { Weather }
import ./rules/world { World }
import ./stage { Panels, Stage }
import ./viewpoint

// Whatever the viewer presses, time passes in just one place, which keeps the sky in step with the
// world. So nothing can look ahead at the weather.
claim never uses World.pass_hour except [game.pass_seconds]
claim never uses Weather.pass_hour except [game.pass_seconds]

var keys = shortcuts.Listener()

view Page() {
  <main
    class="dark"
    on.mount={double_clicks.listen(element)}
    on.keydown={if @keys.press(event, controls.commands) is some(order) { controls.obey(order) }}
  >
    <Stage><Labels/></Stage>
    <Panels>
      <Masthead/>
      <Legend/>
      <Hint/>
      match viewpoint.subject {
        some(:lake(lake)) => <LakeCard lake={lake}/>
        some(:pair(id)) => <PairCard id={id}/>
        none => {}
      }
      <Controls/>
      match controls.open_sheet {
        some(:record) => <Record on.close={controls.close_sheet()}/>
        some(:flock) => <FlockSheet on.close={controls.close_sheet()}/>
        some(:guide) => <Guide on.close={controls.close_sheet()}/>
        none => {}
      }
      <Notices/>
    </Panels>
    <Tooltips/>
  </main>
}
