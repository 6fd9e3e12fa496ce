// Finds the encounters in a run of steps.
import ./encounters { Encounters }
import ./passes { Passes }
import ./rows { Ledger, Row }
import ./step { Search, Settings }
import ./tracks { Step }

// `unsettled` has the encounters that may reach beyond these steps, beginning with the `opening`
// ones of the first step, if there's been one. `rows` has all the others.
pub data Found { rows: Ledger, unsettled: Encounters = Encounters.new(), opening: Size? = none }

pub type Finder { settings: Settings, search: Search = Search.new(), pub found: Found }

pub fn Finder.new(settings: Settings) -> Finder {
  Finder { settings, found: Found { rows: Ledger.new(settings.page_rows) } }
}

// Takes every step in order.
pub fn Finder.add(edit self, step: Step) {
  passes = Passes.of(step, @search.suspects(step, @settings), @settings.distance)
  @found.add_step(passes)

  // This step's rows wait, as most of the encounters that are going on will end in the next.
  @found.rows.pack_before(step.start)
}

// How many of the encounters so far would have this row, if they all ended now.
pub spec fn Found.count_of(self, row: Row) -> Int {
  @rows.count_of(row) + rows.count_among(@unsettled.closest, row)
}

fn Found.add_step(edit self, passes: Passes) {
  claim any joined: Encounters {
    encounters.is_joined(old @unsettled, passes.joinable, passes.joinable.size, joined)
      and joined.is_kept_in(@unsettled, @opening else 0)
      and every row: Row {
        @count_of(row)
          == (old @rows).count_of(row)
            + passes.whole.count_of(row)
            + rows.count_among(joined.closest, row)
      }
  }

  claim @opening
    == (old @opening
      else old @unsettled.closest.size
        + passes.joinable.count(pass => not (old @unsettled).ongoing.has(pass.pair)))

  @rows.extend(passes.whole)
  @unsettled.add_step(passes.joinable)
  opening = @opening else @unsettled.closest.size
  @opening = opening
  @rows.extend(rows.take_finished(edit @unsettled, opening))
}
