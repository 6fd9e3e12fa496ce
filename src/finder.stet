// Finds the encounters in a run of steps.
import ./encounters { Encounters, Pair, Pass }
import ./passes { Flight }
import ./rows { Ledger, Row }
import ./step { Search, Settings }
import ./tracks { Step }

// `unsettled` has the encounters that may reach beyond these steps, beginning with the `opening`
// ones of the first step, if there's been one. `rows` has all the others.
pub data Found { rows: Ledger, unsettled: Encounters = Encounters.new(), opening: Size? = none }

pub type Finder { settings: Settings, search: Search = Search.new(), pub found: Found }

pub fn Finder.new(settings: Settings) -> Finder {
  Finder { settings, found: Found { rows: Ledger.new(settings.page_rows) } }
}

// Takes every step in order.
pub simd fn Finder.add(edit self, step: Step) {
  var joinable = List<Pass>()
  suspects = @search.suspects(step, @settings)
  for at, suspect in suspects {
    if suspects.get(at + 2) is some(soon) {
      step.prefetch(soon.first)
      step.prefetch(soon.second)
    }

    flight = Flight {
      pair: Pair.of(step.objects[suspect.first], step.objects[suspect.second]),
      a: step.segment(suspect.first),
      b: step.segment(suspect.second),
      start: step.start,
      end: step.end,
    }

    match take flight.outcome(@settings.distance) {
      :apart => {}
      :whole(row) => @found.rows.add(row)
      :joinable(pass) => joinable.push(pass)
    }
  }

  @found.add_step(joinable)

  // This step's rows wait, as most of the encounters that are going on will end in the next.
  @found.rows.pack_before(step.start)
}

fn Found.add_step(edit self, joinable: [Pass]) {
  @unsettled.add_step(joinable)
  opening = @opening else @unsettled.closest.size
  @opening = opening
  for pass in @unsettled.take_finished(opening) { @rows.add(Row.of(pass)) }
}
