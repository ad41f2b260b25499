// The key to the threads and the nests.

pub view Legend() {
  <ul aria-label="Key to the map">
    <li><span class="mark chasing"></span>"Chasing the rain"</li>
    <li><span class="mark moving"></span>"Moving on"</li>
    <li><span class="mark nest raised"></span>"Raised their young"</li>
    <li><span class="mark nest walked"></span>"Had to walk away"</li>
  </ul>
}
