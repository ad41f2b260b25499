// A short guide to the birds and the controls.
import widgets/dialog { Dialog }
import widgets/shortcuts
import ./controls

pub view Guide(on.close) {
  <Dialog class="guide" aria-label="Field guide" on.close={on.close()}>
    // With the focus on Close, a short window would open at the guide's end.
    <h2 tabindex="-1" autofocus>"The banded stilt"</h2>
    <p>
      "It waits on the coast, sometimes for years, until rain fills a salt lake far inland. Shrimp hatch "
      "there by the billion, and the stilts race to raise chicks on them before the water is gone. "
      "News of a lake spreads as it rises, and every 24 days for as long as it's at least 80 cm deep."
    </p>
    <p>
      "Chicks need 50 days. Each pair watches the waterline for three, makes its own guess, and nests "
      "only if that's long enough and there's food and room. If the water hasn't fallen by a "
      "millimeter, it watches for three more. Some are bolder than others, and their "
      "young take after them. None knows that summer is coming, or that you might send more rain. "
      "Young birds stay on the coast for 180 days, until they have their chestnut band."
    </p>
    <p>
      "Each colony has its own ring of nests. A nest that ends turns gold or black and makes room for "
      "another, so the next colony may begin its ring while older ones finish."
    </p>
    <p>
      "Pairs learn. A lost nest, whether the lake dried or the shrimp gave out, costs 15 points of "
      "optimism, and raising young adds 3. A pair moves on if the water looks too brief, the shore is "
      "crowded or there are too few shrimp. After water that looked too brief, it ignores news of that "
      "depth or less for 180 days, though 80 cm always tempts it."
    </p>
    <p>
      "The coasts can keep 540 pairs. Beyond that the oldest there die, but never the young. From far "
      "away, each stilt that you see on a coast stands for those around it."
    </p>
    <h3>"What you can do"</h3>
    <ul>
      <li>
        "Hold a storm over a pan, or over a creek that leads to one. A lake turns pink as it runs out."
      </li>
      <li>"Press a lake's name to see what its pairs have bet, and save them if you like."</li>
      <li>
        "Follow a pair to read its last five visits, or open The flock to see how bold they all are."
      </li>
      <li>
        "Send a pair to a lake, from its card. It finishes what it's doing, and then goes there "
        "and to no other, once it's old enough, has news that it isn't ignoring, and has the fat. "
        "Until it sets out you can take that back. At the lake it makes up its own mind."
      </li>
      <li>
        "Follow a sent pair, in the toolbar, takes you back to each pair that you've sent, the last "
        "one first. It finds a pair until that leaves your lake with no new choice, or dies, or you "
        "take the choice back."
      </li>
      <li>
        "Scroll or pinch to zoom. Drag with two fingers, the right button or Shift to move the map."
      </li>
    </ul>
    <shortcuts.Sheet commands={controls.listed_commands}/>
    <footer><button on.click={on.close()}>"Close"</button></footer>
  </Dialog>
}
