// The record of the colonies: a notice as each begins and ends, and a table of them all.
import fields
import extra/data_table { column }
import widgets/dialog { Dialog }
import widgets/toasts
import ../game
import ../rules/activity { Loss }
import ../rules/atlas { Lake }
import ../rules/calendar { Hour, hours_per_day }
import ../rules/colony { Colony, Shore }
import ./notice_queue { Bulletin, Kept, NoticeQueue }
import ./reasons

// The colonies whose beginnings (false) and ends (true) have been announced.
type Crier { announced: Set<(Lake, Int, Bool)> = Set() }

task announce_colonies {
  var crier = Crier {}, queue = NoticeQueue()
  start = Clock.monotonic()
  loop {
    await sleep(500ms)
    now = (Clock.monotonic() - start).ms()
    for bulletin in crier.fresh_bulletins(game.world.shores) { queue.add(bulletin, now) }
    kept = Kept(min(Window.find(".toast:is(:hover, :active, :focus-within)", "").size, 2))
    while queue.next(now, kept) is some(notice) { toasts.show(notice, duration: 6s) }
  }
}

fn Crier.fresh_bulletins(edit self, shores: [Shore]) -> List<Bulletin> {
  var bulletins = List<Bulletin>()
  colonies = shores.filter_map(shore => shore.displaced) + shores.flat_map(shore => shore.colonies)
  for colony in colonies {
    if @announced.add((colony.lake, colony.number, false)) { bulletins.push(beginning(colony)) }
    if colony.nests_in_use() == 0 and @announced.add((colony.lake, colony.number, true)) {
      bulletins.push(ending(colony))
    }
  }

  bulletins
}

fn beginning(colony: Colony) -> Bulletin {
  lake = colony.lake.title
  Bulletin { full: "The first eggs are laid at {lake}.", brief: "First eggs at {lake}." }
}

fn ending(colony: Colony) -> Bulletin {
  (lake, young) = (colony.lake.title, colony.young_raised())
  if young == 0 {
    return Bulletin { full: "{lake} has failed. {losses(colony)}.", brief: "{lake} has failed." }
  }

  full = if colony.nests_abandoned() == 0 {
    "{young} young stilts have flown from {lake}."
  } else {
    "{young} young have flown from {lake}, but {losses(colony)}."
  }

  Bulletin { full, brief: "{lake} has raised young." }
}

// How many pairs had to walk away, and why.
fn losses(colony: Colony) -> Text {
  lead = "{colony.nests_abandoned().with_noun("pair", "pairs")} had to walk away"
  causes = Loss.all.filter(loss => colony.nests_lost(loss) > 0)
  if causes is [only] { return "{lead} because {reasons.for_loss(only)}" }
  counts = causes.map(loss => "{colony.nests_lost(loss)} because {reasons.for_loss(loss)}")
  "{lead}: {counts.join(", and ")}"
}

// `bet` is the days that the colony's pairs expected the water to last, on average.
data Entry { lake: Text, founded: Hour, bet: Int, nests: Int, dried: Int, starved: Int, young: Int }
Entry is fields.Fields

fn Entry.of(colony: Colony) -> Entry {
  nests = colony.scrapes.size
  Entry {
    lake: colony.lake.title,
    founded: colony.founded,
    bet: colony.scrapes.sum(scrape => scrape.estimate) / (nests * hours_per_day),
    nests,
    dried: colony.nests_lost(:lake_dried),
    starved: colony.nests_lost(:shrimp_gave_out),
    young: colony.young_raised(),
  }
}

pub view Record(on.close) {
  live entries = game.world.shores.flat_map(shore => shore.colonies).map(colony => Entry.of(colony))
  live columns = [
    column("lake", "Lake", width: 130),
    column("founded", "First eggs", width: 170),
    column("bet", "Days bet on", width: 100, numeric: true),
    column("nests", "Nests", width: 85, numeric: true),
    column("dried", "Lost: lake dried", width: 110, numeric: true),
    column("starved", "Lost: shrimp gave out", width: 130, numeric: true),
    column("young", "Young raised", width: 100, numeric: true),
  ]
  live table = data_table.table(
    @entries,
    entry => "{entry.lake} {entry.founded}",
    @columns,
    default_sort: "-founded",
    is_paged: false,
  )

  <Dialog class="record" aria-label="The colonies" on.close={on.close()}>
    <h2>"The colonies"</h2>
    <p class="muted">
      "These are the ones whose rings are on the map, which keeps five for each lake."
    </p>
    <data_table.Table
      table={@table}
      label="Colonies"
      empty="No pair has nested yet."
      style.max-height="55vh"
    >
      view cell(entry, field) {
        if field == "founded" {
          {calendar.date(entry.founded)}
        } else {
          {@table.cell_text(entry, field)}
        }
      }
    </data_table.Table>
    <footer><button on.click={on.close()}>"Close"</button></footer>
  </Dialog>
}
