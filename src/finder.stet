// Finds the encounters in a run of steps.
import ./approach
import ./cell_table { CellTable }
import ./encounters { Encounters, Pair, Pass }
import ./rows { Row }
import ./step { Settings, find_hits }
import ./tracks { Step }

// `unsettled` has the encounters that may reach beyond these steps, beginning with the `opening`
// ones of the first step, if there's been one. `rows` has all the others.
pub data Found {
  rows: List<Row> = [],
  unsettled: Encounters = Encounters.new(),
  opening: Size? = none,
}

pub type Finder {
  settings: Settings,
  table: CellTable = CellTable.new(),
  pub found: Found = Found {},
}

pub fn Finder.new(settings: Settings) -> Finder { Finder { settings } }

// Takes every step in order.
pub fn Finder.add(edit self, step: Step) {
  segments = List.filled_by(step.objects.size, at => step.segment(at))
  passes = find_hits(segments, @settings, edit @table).map(hit => Pass {
    pair: Pair.of(step.objects[hit.first], step.objects[hit.second]),
    time: hit.approach.at.time(step.start, step.end),
    approach: hit.approach,
    ends_in_range: approach.is_within(
      segments[hit.first].to,
      segments[hit.second].to,
      @settings.distance,
    ),
  })

  @found.add_step(passes)
}

fn Found.add_step(edit self, passes: [Pass]) {
  @unsettled.add_step(passes)
  opening = @opening else @unsettled.closest.size
  @opening = opening
  for pass in @unsettled.take_finished(opening) { @rows.push(Row.of(pass)) }
}
