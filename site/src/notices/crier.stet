// Finds the colonies that have begun or ended since the last look, and puts that into words.
import ../panels/reasons
import ../rules/activity { Loss }
import ../rules/atlas { Lake }
import ../rules/colony { Colony, Shore }
import ./queue { Bulletin }

type Milestone = began | ended

// `announced` tells the colonies apart by their lakes and their numbers.
pub type Crier { announced: Set<(Lake, Int, Milestone)> = Set() }

pub fn Crier.new() -> Crier { Crier {} }

pub fn Crier.fresh_bulletins(edit self, shores: [Shore]) -> List<Bulletin> {
  var bulletins = List<Bulletin>()
  colonies = shores.filter_map(shore => shore.displaced) + shores.flat_map(shore => shore.colonies)
  for colony in colonies {
    if @announced.add((colony.lake, colony.number, :began)) { bulletins.push(beginning(colony)) }
    if colony.nests_in_use() == 0 and @announced.add((colony.lake, colony.number, :ended)) {
      bulletins.push(ending(colony))
    }
  }

  bulletins
}

fn beginning(colony: Colony) -> Bulletin {
  lake = colony.lake.title
  Bulletin { full: "The first eggs are laid at {lake}.", brief: "First eggs at {lake}." }
}

fn ending(colony: Colony) -> Bulletin {
  (lake, young) = (colony.lake.title, colony.young_raised())
  if young == 0 {
    return Bulletin { full: "{lake} has failed. {losses(colony)}.", brief: "{lake} has failed." }
  }

  full = if colony.nests_abandoned() == 0 {
    "{young} young stilts have flown from {lake}."
  } else {
    "{young} young have flown from {lake}, but {losses(colony)}."
  }

  Bulletin { full, brief: "{lake} has raised young." }
}

// How many pairs had to walk away, and why.
fn losses(colony: Colony) -> Text {
  lead = "{colony.nests_abandoned().with_noun("pair", "pairs")} had to walk away"
  causes = Loss.all.filter(loss => colony.nests_lost(loss) > 0)
  if causes is [only] { return "{lead} because {reasons.for_loss(only)}" }
  counts = causes.map(loss => "{colony.nests_lost(loss)} because {reasons.for_loss(loss)}")
  "{lead}: {counts.join(", and ")}"
}
