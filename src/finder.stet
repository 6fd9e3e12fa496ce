// Finds the encounters in a run of steps.
import ./approach
import ./encounters { Encounters, Pair }
import ./passes { Passes, ends_are_marked, pair_of }
import ./rows { Ledger, Row }
import ./space { Time }
import ./step { Search, Settings }
import ./tracks { Step }

// `unsettled` has the encounters that may reach beyond these steps, beginning with the `opening`
// ones of the first step, if there's been one. `rows` has all the others.
pub data Found { rows: Ledger, unsettled: Encounters = Encounters.new(), opening: Size? = none }

pub type Finder { settings: Settings, search: Search = Search.new(), pub found: Found }

pub fn Finder.new(settings: Settings) -> Finder {
  Finder { settings, found: Found { rows: Ledger.new(settings.page_rows) } }
}

// Takes every step in order.
pub fn Finder.add(edit self, step: Step) {
  claim any passes: Passes {
    passes.are_those_of(step, @settings.distance, @settings.watchlist())
      and @found.follows(old @found, passes)
  }

  // A wanted encounter is left open just if its objects are in range at the step's end. So a
  // continuous one isn't split there, and one that's over can't be merged with the pair's next.
  claim every j in 0..step.objects.size {
    every i in 0..j {
      @found.unsettled.ongoing.has(pair_of(step, i, j))
        == (@settings.watchlist().wants(step.objects[i], step.objects[j])
          and approach.separation(step.path(i), step.path(j), 1, 1)
            <= @settings.distance * @settings.distance)
    }
  }

  passes = @search.passes(step, @settings)
  @found.add_step(passes, step.start)
  prove every j in 0..step.objects.size {
    every i in 0..j {
      @found.unsettled.ongoing.has(pair_of(step, i, j))
        == (@settings.watchlist().wants(step.objects[i], step.objects[j])
          and approach.separation(step.path(i), step.path(j), 1, 1)
            <= @settings.distance * @settings.distance)
    }
  } by {
    ends_are_marked(passes, step, @settings.distance, @settings.watchlist(), i, j)
  }
}

// How many of the encounters so far would have this row, if they all ended now.
pub spec fn Found.count_of(self, row: Row) -> Int {
  @rows.count_of(row) + rows.count_among(@unsettled.closest, row)
}

// These are the earlier findings, with one more step's passes.
pub spec fn Found.follows(self, earlier: Found, passes: Passes) -> Bool {
  opaque

  any joined: Encounters {
    encounters.is_joined(earlier.unsettled, passes.joinable, passes.joinable.size, joined)
      and joined.is_kept_in(@unsettled, @opening else 0)
      and every row: Row {
        @count_of(row)
          == earlier.rows.count_of(row)
            + passes.whole.count_of(row)
            + rows.count_among(joined.closest, row)
      }
  }
}

fn Found.add_step(edit self, passes: Passes, start: Time) {
  claim @follows(old self, passes)
  claim every pair: Pair { @unsettled.ongoing.has(pair) == passes.goes_on(pair) }

  // The first step's encounters stay in their places, for the share before this one to continue.
  claim if old @opening is none and (old @unsettled).closest.is_empty() {
    @opening == passes.joinable.size and @unsettled.closest == passes.joinable
  }

  claim old @opening is none or @opening == old @opening

  @rows.extend(passes.whole)
  @unsettled.add_step(passes.joinable)
  opening = @opening else @unsettled.closest.size
  @opening = opening
  @rows.extend(rows.take_finished(edit @unsettled, opening))

  // This step's rows wait, as most of the encounters that are going on will end in the next.
  @rows.pack_before(start)
}
