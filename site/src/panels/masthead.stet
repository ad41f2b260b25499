// The title, the date and the running totals.
import ../game
import ../rules/calendar

pub view Masthead() {
  live date = calendar.date(game.world.now)
  live pairs = game.world.flock.pairs.size
  live tally = game.world.tally

  <header>
    <h1>"When the Salt Lake Fills"</h1>
    <p class="date">{@date}</p>
    <dl>
      <div><dt>"pairs of stilts"</dt><dd>{@pairs.with_commas()}</dd></div>
      <div class="raised"><dt>"young raised"</dt><dd>{@tally.young_raised.with_commas()}</dd></div>
      <div><dt>"nests given up"</dt><dd>{@tally.nests_abandoned.with_commas()}</dd></div>
    </dl>
  </header>
}
