// The page: the map fills the window, and the panels lie over its sea.
import ./stage { Stage }

view Page() {
  <main>
    <Stage/>
  </main>
}
