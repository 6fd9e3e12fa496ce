// Finds the close passes in one time step.
import ./approach { AnyInstant, come_within }
import ./cell_table { CellTable, Entry, IndexBits, has_entry }
import ./estimates { Limits }
import ./geometry
import ./grid { Cell }
import ./passes { Passes }
import ./sieve { Sieve, Suspect }
import ./sketch { Place, Scale, Sketch }
import ./space { Distance }
import ./tracks { Step }

part proofs/step

// Only the distance affects the answer. `page_rows` is how many rows gather before they're packed.
pub data Settings { distance: Distance, cell_size: Distance?, page_rows: Size = 2048 }

// Working space, which one thread uses for step after step.
pub type Search {
  sketches: List<Sketch> = [],
  places: List<Place> = [],
  table: CellTable = CellTable.new(),
  sieve: Sieve = Sieve.new(),
  seen: Set<u64> = Set(),
}

pub fn Search.new() -> Search { Search {} }

// No setting but the distance affects the answer.
pub fn Search.passes(edit self, step: Step, settings: Settings) -> Passes {
  claim result.are_those_of(step, settings.distance)

  Passes.of(step, @suspects(step, settings), settings.distance)
}

// Returns each close pair once, and a few that are nearly close.
fn Search.suspects(edit self, step: Step, settings: Settings) -> List<Suspect> {
  claim every j in 0..step.objects.size {
    every i in 0..j {
      if come_within(step.path(i), step.path(j), settings.distance) {
        result.count(suspect => suspect.is_of(i, j)) == 1
      }
    }
  }

  var found = List<Suspect>()
  if step.objects.size < 2 { return found }

  scale = Scale.of(step, settings.distance, settings.cell_size)
  limits = sketch.draw(step, scale, edit @sketches, edit @places)
  @table.fill(step, scale, @places[..step.objects.size])
  @sieve.sift(@table, @sketches, limits, edit found)
  prove every j in 0..step.objects.size {
    every i in 0..j {
      if come_within(step.path(i), step.path(j), settings.distance) {
        found.any(suspect => suspect.is_of(i, j))
      }
    }
  } by {
    is_found(step, scale, @table.entries(), @table.index_bits, @sketches, limits, found, i, j)
  }

  once_each(found, edit @seen)
}

// A pair turns up once for each cell that it shares. `seen` is only working space.
fn once_each(found: [Suspect], edit seen: Set<u64>) -> List<Suspect> {
  claim every i: u32 {
    every j: u32 {
      result.count(suspect => suspect.is_of(i, j)) == Int(found.any(suspect => suspect.is_of(i, j)))
    }
  }

  var kept = List<Suspect>()
  seen.clear()
  for at, suspect in found {
    invariant every i: u32 {
      every j: u32 {
        seen.has(key(i, j)) == found[..at].any(earlier => earlier.is_of(i, j))
          and kept.count(earlier => earlier.is_of(i, j)) == Int(seen.has(key(i, j)))
      }
    }

    if seen.add(key(suspect.first, suspect.second)) { kept.push(suspect) }
  }

  kept
}

inline fn key(a: u32, b: u32) -> u64 { u64(min(a, b)) * (1 << 32) + max(a, b) }
