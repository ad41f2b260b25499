// The page: the map fills the window, and the panels lie over its sea.
import widgets/shortcuts
import widgets/tooltips { Tooltips }
import ./panels/controls { Controls, Hint }
import ./panels/legend { Legend }
import ./panels/masthead { Masthead }
import ./stage { Stage }

var keys = shortcuts.Listener()

view Page() {
  <main
    class="dark"
    on.keydown={if @keys.press(event, controls.commands) is some(order) { controls.obey(order) }}
  >
    <Stage/>
    <Masthead/>
    <Legend/>
    <Hint/>
    <Controls/>
    <Tooltips/>
  </main>
}
