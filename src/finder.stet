// Finds the encounters in a run of steps.
import ./approach
import ./encounters { Encounters, Pair, Pass }
import ./quick_approach
import ./rows { Ledger, Row }
import ./step { Search, Settings }
import ./tracks { Step }

// `unsettled` has the encounters that may reach beyond these steps, beginning with the `opening`
// ones of the first step, if there's been one. `rows` has all the others.
pub data Found { rows: Ledger, unsettled: Encounters = Encounters.new(), opening: Size? = none }

pub type Finder { settings: Settings, search: Search = Search.new(), pub found: Found }

pub fn Finder.new(settings: Settings) -> Finder {
  Finder { settings, found: Found { rows: Ledger.new(settings.page_rows) } }
}

// Takes every step in order.
pub simd fn Finder.add(edit self, step: Step) {
  distance = @settings.distance
  var passes = List<Pass>()
  suspects = @search.suspects(step, @settings)
  for at, suspect in suspects {
    if suspects.get(at + 2) is some(soon) {
      step.prefetch(soon.first)
      step.prefetch(soon.second)
    }

    (a, b) = (step.segment(suspect.first), step.segment(suspect.second))
    pair = Pair.of(step.objects[suspect.first], step.objects[suspect.second])
    ends_in_range = approach.is_within(a.to, b.to, distance)
    if quick_approach.closest(a, b) is some(quick) {
      if not quick.is_within(distance) { continue }

      // A pass that's out of range at both samples is a whole encounter.
      (time, miss) = (quick.time(step.start, step.end), quick.miss())
      if ends_in_range or approach.is_within(a.from, b.from, distance) {
        passes.push(Pass(pair, time, miss, quick.widen(), ends_in_range))
      } else {
        @found.rows.add(Row { time, a: pair.lower, b: pair.higher, miss })
      }
    } else if approach.close_pass(a, b, distance) is some(plain) {
      (time, miss) = (plain.at.time(step.start, step.end), plain.miss())
      passes.push(Pass(pair, time, miss, plain, ends_in_range))
    }
  }

  @found.add_step(passes)

  // This step's rows wait, as most of the encounters that are going on will end in the next.
  @found.rows.pack_before(step.start)
}

fn Found.add_step(edit self, passes: [Pass]) {
  @unsettled.add_step(passes)
  opening = @opening else @unsettled.closest.size
  @opening = opening
  for pass in @unsettled.take_finished(opening) { @rows.add(Row.of(pass)) }
}
