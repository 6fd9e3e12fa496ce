// Finds the encounters in a run of steps.
import ./approach
import ./encounters { Encounters, Pair, Pass }
import ./rows { Row }
import ./step { Search, Settings }
import ./tracks { Step }

// `unsettled` has the encounters that may reach beyond these steps, beginning with the `opening`
// ones of the first step, if there's been one. `rows` has all the others.
pub data Found {
  rows: List<Row> = [],
  unsettled: Encounters = Encounters.new(),
  opening: Size? = none,
}

pub type Finder { settings: Settings, search: Search = Search.new(), pub found: Found = Found {} }

pub fn Finder.new(settings: Settings) -> Finder { Finder { settings } }

// Takes every step in order.
pub fn Finder.add(edit self, step: Step) {
  passes = @search.suspects(step, @settings).filter_map(suspect => {
    (a, b) = (step.segment(suspect.first), step.segment(suspect.second))
    closest = try approach.close_pass(a, b, @settings.distance)
    Pass {
      pair: Pair.of(step.objects[suspect.first], step.objects[suspect.second]),
      time: closest.at.time(step.start, step.end),
      approach: closest,
      ends_in_range: approach.is_within(a.to, b.to, @settings.distance),
    }
  })

  @found.add_step(passes)
}

fn Found.add_step(edit self, passes: [Pass]) {
  @unsettled.add_step(passes)
  opening = @opening else @unsettled.closest.size
  @opening = opening
  for pass in @unsettled.take_finished(opening) { @rows.push(Row.of(pass)) }
}
