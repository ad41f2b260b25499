// The page: the map fills the window, and the panels lie over its sea.
import widgets/shortcuts
import widgets/tooltips { Tooltips }
import ./panels/controls { Controls, Hint }
import ./panels/labels { Labels }
import ./panels/lake_card { LakeCard }
import ./panels/legend { Legend }
import ./panels/masthead { Masthead }
import ./panels/pair_card { PairCard }
import ./stage { Stage }
import ./viewpoint

var keys = shortcuts.Listener()

view Page() {
  <main
    class="dark"
    on.keydown={if @keys.press(event, controls.commands) is some(order) { controls.obey(order) }}
  >
    <Stage/>
    <Labels/>
    <Masthead/>
    <Legend/>
    <Hint/>
    match viewpoint.subject {
      some(:lake(lake)) => <LakeCard lake={lake}/>
      some(:pair(id)) => <PairCard id={id}/>
      none => {}
    }
    <Controls/>
    <Tooltips/>
  </main>
}
