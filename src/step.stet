// Finds the close passes in one time step.
import ./approach { AnyInstant, come_within }
import ./cell_table { CellTable, Entry, IndexBits, has_entry }
import ./estimates { Limits }
import ./fleet { Fleet }
import ./geometry
import ./grid { Cell }
import ./origin
import ./passes { Passes, is_close }
import ./sieve { Sieve, Suspect, Turns }
import ./sketch { Place, Scale, Sketch }
import ./space { Distance }
import ./tracks { Step }
import ./watchlist { Watchlist }

part proofs/step

// Only the distance and the fleet affect the answer. `page_rows` is how many rows gather before
// they're packed. If a step has `small_fleet_ratio` times as many objects as the fleet, or more,
// the fleet is small, and is searched with the fleet's sieve from the start.
pub data Settings {
  distance: Distance,
  cell_size: Distance?,
  page_rows: Size = 2048,
  small_fleet_ratio: u8 = 128,
  fleet: Frozen<Fleet>? = none,
}

pub fn Settings.watchlist(self) -> Watchlist {
  claim if @fleet is some(own) { result == :fleet(own.tracks.size) } else { result is :everything }

  if @fleet is some(own) { :fleet(own.tracks.size) } else { :everything }
}

spec fn Settings.turns(self, step: Step) -> Turns {
  Turns { objects: step.objects, watchlist: @watchlist() }
}

// Working space, which one thread uses for step after step.
pub type Search {
  sketches: List<Sketch> = [],
  places: List<Place> = [],
  table: CellTable = CellTable.new(),
  sieve: Sieve = Sieve.new(),
  seen: Set<u64> = Set(),
}

pub fn Search.new() -> Search { Search {} }

// No setting but the distance and the fleet's size affects the answer.
pub fn Search.passes(edit self, step: Step, settings: Settings) -> Passes {
  claim result.are_those_of(step, settings.distance, settings.watchlist())

  suspects = if origin.recenter(step, proof_only(settings.distance)) is some(moved) {
    @suspects(Step(step.start, step.end, step.objects, moved.from, moved.to), settings)
  } else {
    @suspects(step, settings)
  }

  Passes.of(step, suspects, settings.distance)
}

// Returns each wanted pair that's close once, and some other wanted pairs.
fn Search.suspects(edit self, step: Step, settings: Settings) -> List<Suspect> {
  claim every j in 0..step.objects.size {
    every i in 0..j {
      if settings.watchlist().wants(step.objects[i], step.objects[j])
          and come_within(step.path(i), step.path(j), settings.distance) {
        result.count(suspect => suspect.is_of(i, j)) == 1
      }
    }
  }

  // A crowd in the catalog has far too many pairs to keep them and drop them later.
  claim every j in 0..step.objects.size {
    every i in 0..j {
      settings.watchlist().wants(step.objects[i], step.objects[j])
        or not result.any(suspect => suspect.is_of(i, j))
    }
  }

  if step.objects.size < 2 { return [] }

  scale = Scale.of(step, settings.distance, settings.cell_size)
  limits = sketch.draw(step, scale, edit @sketches, edit @places)
  @table.fill(step, scale, @places[..step.objects.size])
  var kept = List<Suspect>(), done: Size = 0
  @seen.clear()
  while done < @table.entries().size {
    invariant is_index(@seen, kept) and are_wanted(kept, step, settings)
    invariant has_close_pairs(
      kept,
      step,
      settings,
      @table.entries(),
      done,
      @table.index_bits,
      @sketches,
      limits,
    )

    (found, end) = @sift(step, settings, done, limits)
    done = end
    add_new(found, step, settings, done == @table.entries().size, edit kept, edit @seen)
  }

  prove every j in 0..step.objects.size {
    every i in 0..j {
      if settings.watchlist().wants(step.objects[i], step.objects[j])
          and come_within(step.path(i), step.path(j), settings.distance) {
        kept.any(suspect => suspect.is_of(i, j))
      }
    }
  } by {
    is_found(
      step,
      settings,
      scale,
      @table.entries(),
      @table.index_bits,
      @sketches,
      limits,
      kept,
      i,
      j,
    )
  }

  kept
}

// Returns the next lot of suspects, which has the pairs whose turns are from the table's entry
// `first` on, and where it stopped.
fn Search.sift(
  edit self,
  step: Step,
  settings: Settings,
  first: Size,
  limits: Limits,
) -> (List<Suspect>, Size) {
  proved require sieve.is_ready(@table.entries(), @table.index_bits, @sketches)
  claim identical(self, Search { ..old self, sieve: @sieve })
  claim settings.turns(step)
    .has_pairs(result.0, @table.entries(), first, result.1, @table.index_bits, @sketches, limits)

  turns = Turns { objects: step.objects, watchlist: settings.watchlist() }
  if settings.needs_fleet_sieve(step, is_first_lot: first == 0) {
    return @sieve.sift_fleet(@table, first, @sketches, limits, turns)
  }

  (lot, end) = @sieve.sift(@table, first, @sketches, limits)

  // Changing to the fleet's sieve for the next lot loses no pair. It takes the turns from `end` on,
  // and a pair with an earlier turn has an entry before `end`, so it's in this lot.
  proof sieve.covers_the_turns(
    turns,
    lot,
    @table.entries(),
    first,
    end,
    @table.index_bits,
    @sketches,
    limits,
  )
  (lot, end)
}

// The full sieve compares every pair in a bucket, and the fleet's just those with a fleet object.
// The full one is quicker for a large fleet, even though the catalog's own pairs then have to be
// dropped. But if a step takes a second lot, there's a crowd, which may have far too many of those.
fn Settings.needs_fleet_sieve(self, step: Step, is_first_lot: Bool) -> Bool {
  :fleet(size) = @watchlist() else return false
  is_small = size * @small_fleet_ratio <= step.objects.size
  is_small or not is_first_lot
}

// `kept` has each pair once at most, and `seen` has their keys.
spec fn is_index(seen: Set<u64>, kept: [Suspect]) -> Bool {
  every i: u32 {
    every j: u32 {
      kept.count(suspect => suspect.is_of(i, j)) == Int(seen.has(key(i, j)))
    }
  }
}

// Adds the wanted pairs, each of which turns up once for each cell that it shares. Those that
// aren't close mustn't pile up, so they're dropped from all but the last lot, which is usually the
// only one.
fn add_new(
  found: [Suspect],
  step: Step,
  settings: Settings,
  is_last: Bool,
  edit kept: List<Suspect>,
  edit seen: Set<u64>,
) {
  proved require is_index(seen, kept), are_wanted(kept, step, settings)
  claim is_index(seen, kept) and are_wanted(kept, step, settings) and (old kept).is_prefix_of(kept)
  claim every pair in found {
    not is_wanted_pair(pair, step, settings)
      or not come_within(step.path(pair.first), step.path(pair.second), settings.distance)
      or kept.any(suspect => suspect.is_of(pair.first, pair.second))
  }

  for at, pair in found {
    invariant is_index(seen, kept) and are_wanted(kept, step, settings)
    invariant every done in found[..at] {
      not is_wanted_pair(done, step, settings)
        or not come_within(step.path(done.first), step.path(done.second), settings.distance)
        or seen.has(key(done.first, done.second))
    }

    if not settings.watchlist().wants(step.objects[pair.first], step.objects[pair.second]) {
      continue
    }

    own = key(pair.first, pair.second)
    if not is_last and (seen.has(own) or not is_close(step, pair, settings.distance)) { continue }
    if seen.add(own) { kept.push(pair) }
  }

  prove every pair in found {
    kept.count(suspect => suspect.is_of(pair.first, pair.second))
      == Int(seen.has(key(pair.first, pair.second)))
  }
}

inline fn key(a: u32, b: u32) -> u64 { u64(min(a, b)) * (1 << 32) + max(a, b) }
