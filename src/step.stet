// Finds the close passes in one time step.
import ./approach { AnyInstant, come_within }
import ./cell_table { CellTable, Entry, IndexBits, has_entry }
import ./estimates { Limits }
import ./fleet { Fleet }
import ./geometry
import ./grid { Cell }
import ./origin
import ./passes { Passes, is_close, is_wanted }
import ./sieve { Sieve, Suspect }
import ./sketch { Place, Scale, Sketch }
import ./space { Distance }
import ./tracks { Step }

part proofs/step

// Only the distance and the fleet affect the answer. `page_rows` is how many rows gather before
// they're packed.
pub data Settings {
  distance: Distance,
  cell_size: Distance?,
  page_rows: Size = 2048,
  fleet: Frozen<Fleet>? = none,
}

// In a step, the fleet's objects have the lowest numbers.
pub fn Settings.fleet_size(self) -> Size? {
  claim if @fleet is some(own) { result == own.tracks.size } else { result is none }

  @fleet?.tracks.size
}

// Working space, which one thread uses for step after step.
pub type Search {
  sketches: List<Sketch> = [],
  places: List<Place> = [],
  table: CellTable = CellTable.new(),
  sieve: Sieve = Sieve.new(),
  seen: Set<u64> = Set(),
}

pub fn Search.new() -> Search { Search {} }

// No setting but the distance and the fleet's size affects the answer.
pub fn Search.passes(edit self, step: Step, settings: Settings) -> Passes {
  claim result.are_those_of(step, settings.distance, settings.fleet_size())

  var suspects = if origin.recenter(step, proof_only(settings.distance)) is some(moved) {
    @suspects(Step(step.start, step.end, step.objects, moved.from, moved.to), settings)
  } else {
    @suspects(step, settings)
  }

  keep_wanted(edit suspects, step, settings.fleet_size())
  Passes.of(step, suspects, settings.distance)
}

fn keep_wanted(edit suspects: List<Suspect>, step: Step, fleet_size: Size?) {
  claim every j in 0..step.objects.size {
    every i in 0..j {
      suspects.count(suspect => suspect.is_of(i, j))
        == if is_wanted(step.objects[i], step.objects[j], fleet_size) {
          (old suspects).count(suspect => suspect.is_of(i, j))
        } else {
          0
        }
    }
  }

  suspects.retain(
    pair => is_wanted(step.objects[pair.first], step.objects[pair.second], fleet_size)
  )
}

// Returns each wanted pair that's close once, and some other wanted pairs.
fn Search.suspects(edit self, step: Step, settings: Settings) -> List<Suspect> {
  claim every j in 0..step.objects.size {
    every i in 0..j {
      if is_wanted(step.objects[i], step.objects[j], settings.fleet_size())
          and come_within(step.path(i), step.path(j), settings.distance) {
        result.count(suspect => suspect.is_of(i, j)) == 1
      }
    }
  }

  // A crowd in the catalog has far too many pairs to gather them and drop them later.
  claim every j in 0..step.objects.size {
    every i in 0..j {
      is_wanted(step.objects[i], step.objects[j], settings.fleet_size())
        or not result.any(suspect => suspect.is_of(i, j))
    }
  }

  if step.objects.size < 2 { return [] }

  scale = Scale.of(step, settings.distance, settings.cell_size)
  limits = sketch.draw(step, scale, edit @sketches, edit @places)
  @table.fill(step, scale, @places[..step.objects.size])
  var kept = List<Suspect>(), done: Size = 0
  @seen.clear()
  while done < @table.entries().size {
    invariant is_index(@seen, kept)
    invariant has_close_pairs(
      kept,
      step,
      settings.distance,
      @table.entries(),
      done,
      @table.index_bits,
      @sketches,
      limits,
    )

    (found, end) = @sieve.sift(@table, done, @sketches, limits)
    done = end
    add_new(found, step, settings.distance, done == @table.entries().size, edit kept, edit @seen)
  }

  prove every j in 0..step.objects.size {
    every i in 0..j {
      if come_within(step.path(i), step.path(j), settings.distance) {
        kept.any(suspect => suspect.is_of(i, j))
      }
    }
  } by {
    is_found(step, scale, @table.entries(), @table.index_bits, @sketches, limits, kept, i, j)
  }

  kept
}

// `kept` has each pair once at most, and `seen` has their keys.
spec fn is_index(seen: Set<u64>, kept: [Suspect]) -> Bool {
  every i: u32 {
    every j: u32 {
      kept.count(suspect => suspect.is_of(i, j)) == Int(seen.has(key(i, j)))
    }
  }
}

// A pair turns up once for each cell that it shares. Pairs that aren't close mustn't pile up, so
// they're dropped from all but the last lot, which is usually the only one.
fn add_new(
  found: [Suspect],
  step: Step,
  distance: Distance,
  is_last: Bool,
  edit kept: List<Suspect>,
  edit seen: Set<u64>,
) {
  proved require is_index(seen, kept)
  claim is_index(seen, kept) and (old kept).is_prefix_of(kept)
  claim every pair in found {
    not come_within(step.path(pair.first), step.path(pair.second), distance)
      or kept.any(suspect => suspect.is_of(pair.first, pair.second))
  }

  for at, pair in found {
    invariant is_index(seen, kept)
    invariant every done in found[..at] {
      not come_within(step.path(done.first), step.path(done.second), distance)
        or seen.has(key(done.first, done.second))
    }

    own = key(pair.first, pair.second)
    if not is_last and (seen.has(own) or not is_close(step, pair, distance)) { continue }
    if seen.add(own) { kept.push(pair) }
  }

  prove every pair in found {
    kept.count(suspect => suspect.is_of(pair.first, pair.second))
      == Int(seen.has(key(pair.first, pair.second)))
  }
}

inline fn key(a: u32, b: u32) -> u64 { u64(min(a, b)) * (1 << 32) + max(a, b) }
