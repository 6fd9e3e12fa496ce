part of cell_table

spec fn levels_of(places: [Place]) -> List<Int> { places.map(place => place.level()) }

spec fn buckets_of(entries: [Entry], index_bits: IndexBits) -> List<Int> {
  entries.map(entry => Int(entry >> index_bits))
}

// `order` has the index of every place, from the lowest level to the highest.
spec fn is_by_level(places: [Place], order: [u32]) -> Bool {
  (every index in order { index < places.size })
    and (every at in 0..places.size {
      0 <= rank(levels_of(places), at) < order.size and order[rank(levels_of(places), at)] == at
    })
    and every j in 0..order.size {
      every i in 0..j { places[order[i]].level() <= places[order[j]].level() }
    }
}

proof fn sorted_by_level(places: [Place], order: [u32]) {
  spec keys = levels_of(places)

  require order.size == places.size
  require every at in 0..places.size {
    not (0 <= rank(keys, at) < order.size) or order[rank(keys, at)] == at
  }

  claim is_by_level(places, order)

  counting_sort.ranks_are_in_order(keys)
  prove every place, index in order { index < places.size and rank(keys, index) == place } by {
    counting_sort.place_is_filled(keys, place)
  }
}

// What's to be filed, and in what order.
spec data Job {
  cells: Grid,
  paths: List<Segment>,
  places: List<Place>,
  order: List<u32>,
  index_bits: IndexBits,
}

spec fn job_for(
  step: Step,
  cells: Grid,
  places: [Place],
  order: [u32],
  index_bits: IndexBits,
) -> Job {
  Job {
    cells,
    paths: range_list(0, places.size).map(at => step.path(at)),
    places,
    order,
    index_bits,
  }
}

spec fn Job.is_sound(self) -> Bool {
  @paths.size == @places.size
    and @places.size <= 1 << @index_bits
    and is_by_level(@places, @order)
    and every at, place in @places { place.covers(@cells, @paths[at]) }
}

// The first `done` segments have been filed, so the entries are in order of level.
spec fn Job.is_filed(self, entries: [Entry], done: Int) -> Bool {
  opaque

  0 <= done <= @order.size
    and (every k in 0..done { @has_cells(entries, @order[k]) })
    and (every entry in entries {
      any k in 0..done { index_of(entry, @index_bits) == @order[k] }
    })
    and every j in 0..entries.size {
      every i in 0..j {
        level_of(entries[i], @index_bits, @places) <= level_of(entries[j], @index_bits, @places)
      }
    }
}

spec fn Job.has_cells(self, entries: [Entry], index: Int) -> Bool {
  0 <= index < @paths.size and every cell: Cell {
    not @cells.sweeps(@paths[index], cell) or has_entry(entries, @index_bits, cell, index)
  }
}

// `after` is `before` and then some entries for one segment.
spec fn adds_to(after: [Entry], before: [Entry], index_bits: IndexBits, index: Int) -> Bool {
  before.is_prefix_of(after)
    and every at in before.size..after.size { index_of(after[at], index_bits) == index }
}

proof fn one_more_filed(job: Job, before: [Entry], after: [Entry], done: Int) {
  require job.is_sound(), job.is_filed(before, done), 0 <= done < job.order.size
  require adds_to(after, before, job.index_bits, job.order[done]),
    job.has_cells(after, job.order[done])
  claim job.is_filed(after, done + 1)
}

spec fn are_offsets(offsets: [[u32; 8]; 8], index_bits: IndexBits) -> Bool {
  every shape in 0..8 {
    every k in 0..8 { offsets[shape][k] == corner_hashes[shape][k] <<% index_bits }
  }
}

proof fn entry_is_packed(hash: u32, index: u32, index_bits: IndexBits) {
  require index < 1 << index_bits
  claim is_entry((hash <<% index_bits) | index, index_bits, hash, index) by { cases index_bits }
}

proof fn entry_is_offset(hash: u32, offset: u32, index: u32, index_bits: IndexBits) {
  require index < 1 << index_bits
  claim is_entry(
    ((hash <<% index_bits) | index) +% (offset <<% index_bits),
    index_bits,
    hash +% offset,
    index,
  )

  entry_is_packed(hash +% offset, index, index_bits)
}

proof fn low_half_is_enough(a: u32, b: u32, index_bits: IndexBits) {
  claim if u16.wrap(a) == u16.wrap(b) { a <<% index_bits == b <<% index_bits }
}

// Where a corner's hash is among those of a shape.
spec fn corner_slot(shape: Int, bit: Int) -> Int {
  (x, y) = (shape % 2, shape / 2 % 2)
  bit % 2 + bit / 2 % 2 * (1 + x) + bit / 4 * (1 + x) * (1 + y)
}

proof fn corner_is_listed(shape: Int, bit: Int) {
  require 0 <= shape < 8, 0 <= bit < 8, bit & shape == bit
  claim 0 <= corner_slot(shape, bit) < 1 << shape.count_ones()
    and corner_slot(shape, bit) < 8
    and corner_hashes[shape][corner_slot(shape, bit)] == grid.corner(bit).hash()
}

proof fn block_has_cells(
  place: Place,
  index: u32,
  index_bits: IndexBits,
  entries: [Entry],
  start: Size,
) {
  spec shape = place.shape()

  require shape < 8, entries.size == start + (1 << shape.count_ones()), entries.size <= start + 8
  require every at in start..entries.size {
    is_entry(
      entries[at],
      index_bits,
      place.lowest_hash() +% corner_hashes[shape][at - start],
      index,
    )
  }

  claim every cell: Cell {
    not place.has_cell(cell) or has_entry(entries, index_bits, cell, index)
  }

  prove every cell: Cell {
    every bit in 0..8 {
      if bit & shape == bit
          and u16.wrap(place.lowest_hash() +% grid.corner(bit).hash()) == u16.wrap(cell.hash()) {
        has_entry(entries, index_bits, cell, index)
      }
    }
  } by {
    corner_is_listed(shape, bit)
    low_half_is_enough(place.lowest_hash() +% grid.corner(bit).hash(), cell.hash(), index_bits)
  }
}

spec fn is_by_bucket(entries: [Entry], index_bits: IndexBits, sorted: [Entry]) -> Bool {
  keys = buckets_of(entries, index_bits)
  sorted.size == entries.size and every at, entry in entries { sorted.get(rank(keys, at)) == entry }
}

proof fn sorted_by_bucket(
  entries: [Entry],
  index_bits: IndexBits,
  sorted: [Entry],
  cursors: [u32],
) {
  spec keys = buckets_of(entries, index_bits)

  require sorted.size == entries.size, cursors.size >= 1 << (32 - index_bits)
  require every at, entry in entries {
    not (0 <= rank(keys, at) < sorted.size) or sorted[rank(keys, at)] == entry
  }

  require every k in 0..1 << (32 - index_bits) { cursors[k] == counting_sort.below(keys, k + 1) }

  claim is_by_bucket(entries, index_bits, sorted) and are_ends(cursors, sorted, index_bits)

  counting_sort.ranks_are_in_order(keys)
  prove every k in 0..1 << (32 - index_bits) {
    every place, entry in sorted { (place < cursors[k]) == (bucket_of(entry, index_bits) <= k) }
  } by {
    counting_sort.place_is_filled(keys, place)
    prove every at in 0..keys.size { (rank(keys, at) < cursors[k]) == (keys[at] <= k) } by {
      counting_sort.rank_is_with_its_key(keys, at, k + 1)
    }
  }
}

proof fn still_filed(job: Job, filed: [Entry], sorted: [Entry]) {
  require job.is_sound(),
    job.is_filed(filed, job.order.size),
    is_by_bucket(filed, job.index_bits, sorted)
  claim are_in_order(sorted, job.index_bits, job.places)
  claim every at in 0..job.places.size { job.has_cells(sorted, at) }

  keys = buckets_of(filed, job.index_bits)
  counting_sort.ranks_are_in_order(keys)
  prove every place in 0..sorted.size {
    any at in 0..filed.size { rank(keys, at) == place }
  } by {
    counting_sort.place_is_filled(keys, place)
  }
}
