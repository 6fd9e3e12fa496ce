// Finds the close passes in one time step.
import ./approach { AnyInstant, come_within }
import ./cell_table { CellTable, Entry, IndexBits, has_entry }
import ./estimates { Limits }
import ./fleet { Fleet }
import ./geometry
import ./grid { Cell }
import ./origin
import ./passes { Passes }
import ./shortlist { Shortlist }
import ./sieve { Sieve, Suspect, Turns }
import ./sketch { Place, Scale, Sketch }
import ./space { Distance }
import ./tracks { Step }
import ./watchlist { Watchlist }

part proofs/step

// Only the distance and the fleet affect the answer. `page_rows` is how many rows gather before
// they're packed. If a step has `small_fleet_ratio` times as many objects as the fleet, or more,
// the fleet is small, and is searched with the fleet's sieve from the start.
pub data Settings {
  distance: Distance,
  cell_size: Distance?,
  page_rows: Size = 2048,
  small_fleet_ratio: u8 = 128,
  fleet: Frozen<Fleet>? = none,
}

pub fn Settings.watchlist(self) -> Watchlist {
  claim if @fleet is some(own) { result == :fleet(own.tracks.size) } else { result is :everything }

  if @fleet is some(own) { :fleet(own.tracks.size) } else { :everything }
}

spec fn Settings.turns(self, step: Step) -> Turns {
  Turns { objects: step.objects, watchlist: @watchlist() }
}

// Working space, which one thread uses for step after step.
pub type Search {
  sketches: List<Sketch> = [],
  places: List<Place> = [],
  table: CellTable = CellTable.new(),
  sieve: Sieve = Sieve.new(),
  shortlist: Shortlist = Shortlist.new(),
}

pub fn Search.new() -> Search { Search {} }

// No setting but the distance and the fleet's size affects the answer.
pub fn Search.passes(edit self, step: Step, settings: Settings) -> Passes {
  claim result.are_those_of(step, settings.distance, settings.watchlist())

  if origin.recenter(step, proof_only(settings.distance)) is some(moved) {
    @fill_shortlist(Step(step.start, step.end, step.objects, moved.from, moved.to), settings)
  } else {
    @fill_shortlist(step, settings)
  }

  Passes.of(step, @shortlist.pairs, settings.distance)
}

// The shortlist gets each wanted pair that's close once, and some other wanted pairs.
fn Search.fill_shortlist(edit self, step: Step, settings: Settings) {
  claim every j in 0..step.objects.size {
    every i in 0..j {
      if settings.watchlist().wants(step.objects[i], step.objects[j])
          and come_within(step.path(i), step.path(j), settings.distance) {
        @shortlist.pairs.count(suspect => suspect.is_of(i, j)) == 1
      }
    }
  }

  // A crowd in the catalog has far too many pairs to keep them and drop them later.
  claim every j in 0..step.objects.size {
    every i in 0..j {
      settings.watchlist().wants(step.objects[i], step.objects[j])
        or not @shortlist.pairs.any(suspect => suspect.is_of(i, j))
    }
  }

  @shortlist.clear()
  if step.objects.size < 2 { return }

  scale = Scale.of(step, settings.distance, settings.cell_size)
  limits = sketch.draw(step, scale, edit @sketches, edit @places)
  @table.fill(step, scale, @places[..step.objects.size])
  var done: Size = 0
  while done < @table.entries().size {
    // The shortlist has only wanted pairs, and all of the close ones whose turn has come.
    invariant are_wanted(@shortlist.pairs, step, settings)
    invariant has_close_pairs(
      @shortlist.pairs,
      step,
      settings,
      @table.entries(),
      done,
      @table.index_bits,
      @sketches,
      limits,
    )

    (lot, end) = @sift(step, settings, done, limits)
    wanted = wanted_in(lot, step, settings)
    done = end

    // Pairs that aren't close mustn't pile up, so they're dropped from all but the last lot, which
    // is usually the only one.
    if done == @table.entries().size {
      @shortlist.add_all(wanted)
    } else {
      @shortlist.add_close(wanted, step, settings.distance)
    }
  }

  prove every j in 0..step.objects.size {
    every i in 0..j {
      if settings.watchlist().wants(step.objects[i], step.objects[j])
          and come_within(step.path(i), step.path(j), settings.distance) {
        @shortlist.pairs.any(suspect => suspect.is_of(i, j))
      }
    }
  } by {
    is_found(
      step,
      settings,
      scale,
      @table.entries(),
      @table.index_bits,
      @sketches,
      limits,
      @shortlist.pairs,
      i,
      j,
    )
  }
}

// Returns the next lot of suspects, which has the pairs whose turns are from the table's entry
// `first` on, and where it stopped.
fn Search.sift(
  edit self,
  step: Step,
  settings: Settings,
  first: Size,
  limits: Limits,
) -> (List<Suspect>, Size) {
  proved require sieve.is_ready(@table.entries(), @table.index_bits, @sketches)
  claim identical(self, Search { ..old self, sieve: @sieve })
  claim settings.turns(step)
    .has_pairs(result.0, @table.entries(), first, result.1, @table.index_bits, @sketches, limits)

  turns = Turns { objects: step.objects, watchlist: settings.watchlist() }
  if settings.needs_fleet_sieve(step, is_first_lot: first == 0) {
    return @sieve.sift_fleet(@table, first, @sketches, limits, turns)
  }

  (lot, end) = @sieve.sift(@table, first, @sketches, limits)

  // Changing to the fleet's sieve for the next lot loses no pair. It takes the turns from `end` on,
  // and a pair with an earlier turn has an entry before `end`, so it's in this lot.
  proof sieve.covers_the_turns(
    turns,
    lot,
    @table.entries(),
    first,
    end,
    @table.index_bits,
    @sketches,
    limits,
  )
  (lot, end)
}

// The full sieve compares every pair in a bucket, and the fleet's just those with a fleet object.
// The full one is quicker for a large fleet, even though the catalog's own pairs then have to be
// dropped. But if a step takes a second lot, there's a crowd, which may have far too many of those.
fn Settings.needs_fleet_sieve(self, step: Step, is_first_lot: Bool) -> Bool {
  :fleet(size) = @watchlist() else return false
  is_small = size * @small_fleet_ratio <= step.objects.size
  is_small or not is_first_lot
}

// Drops the catalog's own pairs, if there's a fleet.
fn wanted_in(take lot: List<Suspect>, step: Step, settings: Settings) -> List<Suspect> {
  claim are_wanted(result, step, settings)
  claim every pair in old lot { not is_wanted_pair(pair, step, settings) or result.has(pair) }

  watchlist = settings.watchlist()
  lot.retain(pair => watchlist.wants(step.objects[pair.first], step.objects[pair.second]))
  lot
}
