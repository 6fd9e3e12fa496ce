part of step

spec fn is_wanted_pair(pair: Suspect, step: Step, settings: Settings) -> Bool {
  step.objects.get(pair.first) is some(a)
    and step.objects.get(pair.second) is some(b)
    and settings.watchlist().wants(a, b)
}

spec fn are_wanted(pairs: [Suspect], step: Step, settings: Settings) -> Bool {
  every pair in pairs { is_wanted_pair(pair, step, settings) }
}

// Of the wanted pairs that are due and whose turn is before `done`, `found` has those that are
// close.
spec fn has_close_pairs(
  found: [Suspect],
  step: Step,
  settings: Settings,
  entries: [Entry],
  done: Int,
  index_bits: IndexBits,
  sketches: [Sketch],
  limits: Limits,
) -> Bool {
  every i in 0..entries.size {
    every j in i + 1..entries.size {
      pair = sieve.pair_of(entries[i], entries[j], index_bits)
      settings.turns(step).of_pair(entries, index_bits, i, j) >= min(done, entries.size)
        or not is_wanted_pair(pair, step, settings)
        or not sieve.is_due(entries[i], entries[j], index_bits, sketches, limits)
        or not come_within(step.path(pair.first), step.path(pair.second), settings.distance)
        or found.any(suspect => suspect.is_of(pair.first, pair.second))
    }
  }
}

// Two close segments sweep a cell together, so both are in its bucket, and the sieve keeps them.
proof fn is_found(
  step: Step,
  settings: Settings,
  scale: Scale,
  entries: [Entry],
  index_bits: IndexBits,
  sketches: [Sketch],
  limits: Limits,
  found: [Suspect],
  i: Int,
  j: Int,
) {
  require 0 <= i < j < sketches.size, come_within(step.path(i), step.path(j), scale.distance)
  require scale.distance == settings.distance, j < step.objects.size
  require settings.watchlist().wants(step.objects[i], step.objects[j])
  require every cell: Cell {
    not scale.grid.sweeps(step.path(i), cell) or has_entry(entries, index_bits, cell, i)
  }

  require every cell: Cell {
    not scale.grid.sweeps(step.path(j), cell) or has_entry(entries, index_bits, cell, j)
  }

  require sketch.may_meet(sketches[i], sketches[j], limits)
  require if come_within(step.path(j), step.path(i), scale.distance) {
    sketch.may_meet(sketches[j], sketches[i], limits)
  }

  require has_close_pairs(
    found, step, settings, entries, entries.size, index_bits, sketches, limits,
  )
  claim found.any(suspect => suspect.is_of(i, j))

  (a, b) = (step.path(i), step.path(j))
  approach.either_way_round(a, b, scale.distance)
  geometry.meeting(a, b, scale.distance)
  prove every t: AnyInstant {
    if geometry.meet_at(a, b, t, scale.distance) {
      any cell: Cell { scale.grid.sweeps(a, cell) and scale.grid.sweeps(b, cell) }
    }
  } by {
    grid.share_a_cell(scale.grid, a, b, t, scale.distance)
  }

  prove every first, own in entries {
    every second, other in entries {
      if cell_table.bucket_of(own, index_bits) == cell_table.bucket_of(other, index_bits)
          and cell_table.index_of(own, index_bits) == i
          and cell_table.index_of(other, index_bits) == j {
        found.any(suspect => suspect.is_of(i, j))
      }
    }
  } by {
    if first < second {
      prove sieve.pair_of(own, other, index_bits) == Suspect { first: u32(i), second: u32(j) }
    } else {
      prove sieve.pair_of(other, own, index_bits) == Suspect { first: u32(j), second: u32(i) }
    }
  }
}
