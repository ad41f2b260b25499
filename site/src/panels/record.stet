// "The colonies", which is a table of those whose rings are on the map.
import fields
import extra/data_table { column }
import widgets/dialog { Dialog }
import ../game
import ../rules/calendar { Hour, hours_per_day }
import ../rules/colony { Colony }

// `bet` is the days that the colony's pairs expected the water to last, on average.
data Entry { lake: Text, founded: Hour, bet: Int, nests: Int, dried: Int, starved: Int, young: Int }
Entry is fields.Fields

fn Entry.of(colony: Colony) -> Entry {
  nests = colony.scrapes.size
  Entry {
    lake: colony.lake.title,
    founded: colony.founded,
    bet: colony.scrapes.sum(scrape => scrape.estimate) / (nests * hours_per_day),
    nests,
    dried: colony.nests_lost(:lake_dried),
    starved: colony.nests_lost(:shrimp_gave_out),
    young: colony.young_raised(),
  }
}

pub view Record(on.close) {
  live entries = game.world.shores.flat_map(shore => shore.colonies).map(colony => Entry.of(colony))
  live columns = [
    column("lake", "Lake", width: 130),
    column("founded", "First eggs", width: 170),
    column("bet", "Days bet on", width: 100, numeric: true),
    column("nests", "Nests", width: 85, numeric: true),
    column("dried", "Lost: lake dried", width: 110, numeric: true),
    column("starved", "Lost: shrimp gave out", width: 130, numeric: true),
    column("young", "Young raised", width: 100, numeric: true),
  ]
  live table = data_table.table(
    @entries,
    entry => "{entry.lake} {entry.founded}",
    @columns,
    default_sort: "-founded",
    is_paged: false,
  )

  <Dialog class="record" aria-label="The colonies" on.close={on.close()}>
    <h2>"The colonies"</h2>
    <p class="muted">
      "These are the ones whose rings are on the map, which keeps five for each lake."
    </p>
    <data_table.Table
      table={@table}
      label="Colonies"
      empty="No pair has nested yet."
      style.max-height="55vh"
    >
      view cell(entry, field) {
        if field == "founded" {
          {calendar.date(entry.founded)}
        } else {
          {@table.cell_text(entry, field)}
        }
      }
    </data_table.Table>
    <footer><button on.click={on.close()}>"Close"</button></footer>
  </Dialog>
}
