// A flat hash table of the segments in each cell. It's rebuilt in place at every step, by two
// counting sorts, so it allocates only when it has to grow. Each bucket's entries end up side by
// side, in order of their lowest level. Two cells in one bucket act as one, which can't lose a
// pair.
import ./counting_sort { rank }
import ./grid { Cell, Grid }
import ./sketch { Place, Scale }
import ./space { Segment }
import ./tracks { Step }

part proofs/cell_table

// More buckets than this wouldn't stay in the nearest cache.
const most_bucket_bits = 14

// The high bits are a bucket, which is the low bits of a cell's hash. The rest are a segment's
// index.
pub type Entry = u32

pub type IndexBits = Int where 32 - most_bucket_bits <= it < 32

pub spec fn bucket_of(entry: Entry, index_bits: IndexBits) -> Int { entry >> index_bits }

pub spec fn index_of(entry: Entry, index_bits: IndexBits) -> Int {
  entry & ((u32(1) << index_bits) - 1)
}

// The index of an entry's segment.
pub inline fn segment_in(entry: Entry, index_bits: IndexBits) -> u32 {
  claim result == index_of(entry, index_bits)

  entry & ((u32(1) << index_bits) - 1)
}

// The entries have the segment with this index in the cell's bucket.
pub spec fn has_entry(entries: [Entry], index_bits: IndexBits, cell: Cell, index: Int) -> Bool {
  any entry in entries { is_entry(entry, index_bits, cell.hash(), index) }
}

pub spec fn is_entry(entry: Entry, index_bits: IndexBits, hash: u32, index: Int) -> Bool {
  bucket_of(entry, index_bits) == bucket_of(hash <<% index_bits, index_bits)
    and index_of(entry, index_bits) == index
}

// The entries are in order of bucket, and then of level.
pub spec fn are_in_order(entries: [Entry], index_bits: IndexBits, places: [Place]) -> Bool {
  (every entry in entries { index_of(entry, index_bits) < places.size })
    and every j in 0..entries.size {
      every i in 0..j {
        bucket_of(entries[i], index_bits) < bucket_of(entries[j], index_bits)
          or (bucket_of(entries[i], index_bits) == bucket_of(entries[j], index_bits)
            and level_of(entries[i], index_bits, places)
              <= level_of(entries[j], index_bits, places))
      }
    }
}

pub spec fn level_of(entry: Entry, index_bits: IndexBits, places: [Place]) -> Int {
  if places.get(index_of(entry, index_bits)) is some(place) { place.level() } else { 0 }
}

// Only the first `size` items of `filed` and `sorted` belong to the current step. `latest` says
// where in `filed` a long segment was last put for each bucket, and may be out of date.
pub type CellTable {
  pub readonly index_bits: IndexBits = 31,
  size: Size = 0,
  filed: List<Entry> = [],
  sorted: List<Entry> = [],
  cursors: List<u32> = List.filled(1 << most_bucket_bits, 0),
  latest: List<u32> = List.filled(1 << most_bucket_bits, 0),
}
  claim @size <= @sorted.size and are_ends(@cursors, @sorted[..@size], @index_bits)

// Each bucket that has an entry ends where its cursor says.
spec fn are_ends(cursors: [u32], entries: [Entry], index_bits: IndexBits) -> Bool {
  every entry in entries {
    cursors.get(bucket_of(entry, index_bits)) is some(end)
      and is_end(entries, index_bits, bucket_of(entry, index_bits), end)
  }
}

pub spec fn is_end(entries: [Entry], index_bits: IndexBits, bucket: Int, end: Int) -> Bool {
  every at, entry in entries { (at < end) == (bucket_of(entry, index_bits) <= bucket) }
}

// The bucket has just the entries from `start` up to `end`.
pub spec fn is_bucket(
  entries: [Entry],
  index_bits: IndexBits,
  bucket: Int,
  start: Int,
  end: Int,
) -> Bool {
  every at, entry in entries {
    (start <= at < end) == (bucket_of(entry, index_bits) == bucket)
  }
}

pub fn CellTable.new() -> CellTable { CellTable {} }

pub fn CellTable.entries(self) -> [Entry] { @sorted[..@size] }

// The index in `entries` at which the bucket of the one at this index ends.
pub fn CellTable.bucket_end(self, at: Size) -> Size {
  claim is_end(@entries(), @index_bits, bucket_of(@entries()[at], @index_bits), result)

  @cursors[@entries()[at] >> @index_bits]
}

// The indexes at which that bucket starts and ends.
pub fn CellTable.bucket_around(self, at: Size) -> (Size, Size) {
  claim result.0 <= at < result.1
  claim is_bucket(
    @entries(),
    @index_bits,
    bucket_of(@entries()[at], @index_bits),
    result.0,
    result.1,
  )

  bucket = @entries()[at] >> @index_bits
  (@entries()[..at].partition_point(entry => entry >> @index_bits < bucket), @bucket_end(at))
}

// Replaces the table's contents with the step's segments, which have these places.
pub fn CellTable.fill(edit self, step: Step, scale: Scale, places: [Place]) {
  proved require every at, place in places {
    place.level() < scale.levels and place.covers(scale.grid, step.path(at))
  }

  claim are_in_order(@entries(), @index_bits, places)

  // Each segment is filed under every cell that it sweeps.
  claim every at in 0..places.size {
    every cell: Cell {
      not scale.grid.sweeps(step.path(at), cell) or has_entry(@entries(), @index_bits, cell, at)
    }
  }

  @sorted.grow_to(places.size, 0)
  sort_by_level(places, scale.levels, edit @cursors[..sketch.most_levels], edit @sorted)

  // A few segments get a few buckets, as each has to be cleared.
  count_bits = places.size.bit_width()
  @index_bits = max(32 - min(count_bits + 2, most_bucket_bits), count_bits)
  order = @sorted[..places.size]
  spec job = job_for(step, scale.grid, places, order, @index_bits)
  @size = file_all(
    proof_only(job),
    step,
    scale.grid,
    places,
    order,
    @index_bits,
    edit @latest,
    edit @filed,
  )
  @sorted.grow_to(@size, 0)
  sort_by_bucket(@filed[..@size], @index_bits, edit @cursors, edit @sorted)
  proof still_filed(job, @filed[..@size], @sorted[..@size])
}

// Writes the segments' indexes to `order`.
simd fn sort_by_level(places: [Place], levels: Size, edit cursors: [u32], edit order: [u32]) {
  require cursors.size == sketch.most_levels, places.size < 1 << 31
  proved require every place in places { place.level() < levels }
  claim places.size <= order.size and is_by_level(places, order[..places.size])

  counting_sort.sort(
    places,
    place => place.level(),
    proof_only(levels_of(places)),
    (index, _) => u32.wrap(index),
    levels,
    edit cursors,
    edit order,
  )
  proof sorted_by_level(places, order[..places.size])
}

// Writes an entry for each cell of each segment, and returns how many there are.
fn file_all(
  job: ProofOnly<Job>,
  step: Step,
  cells: Grid,
  places: [Place],
  order: [u32],
  index_bits: IndexBits,
  edit latest: [u32],
  edit entries: List<Entry>,
) -> Size {
  proved require job == job_for(step, cells, places, order, index_bits), job.is_sound()
  claim result <= entries.size and job.is_filed(entries[..result], order.size)

  var offsets = corner_hashes
  for edit corners in offsets {
    for k in 0..8 { corners[k] = corners[k] <<% index_bits }
  }

  prove are_offsets(offsets, index_bits)
  var size: Size = 0, done: Size = 0
  while done < order.size {
    if entries.size - 8 < size { entries.grow_by(size / 8 + 8, 0) }
    done = file_blocks(job, places, order, done, offsets, index_bits, edit entries, edit size)
    if order.get(done) is some(index) and places[index].shape() >= sketch.too_long {
      spec before = entries[..size]
      size =
        file_pieces(step.segment(index), cells, index, index_bits, edit latest, edit entries, size)
      proof one_more_filed(job, before, entries[..size], done)
      done += 1
    }
  }

  size
}

// Files segments from `order[first]` on, until one is too long or `entries` is nearly full. Returns
// where it stopped.
simd fn file_blocks(
  job: ProofOnly<Job>,
  places: [Place],
  order: [u32],
  first: Size,
  offsets: [[u32; 8]; 8],
  index_bits: IndexBits,
  edit entries: [Entry],
  edit size: Size,
) -> Size {
  proved require job.is_sound(),
    job.places == places,
    job.order == order,
    job.index_bits == index_bits
  proved require are_offsets(offsets, index_bits), first <= order.size
  proved require size <= entries.size and job.is_filed(entries[..size], first)
  claim result <= order.size and size <= entries.size and job.is_filed(entries[..size], result)

  var end = size, done = first
  last = entries.size - 8
  while done < order.size and end <= last {
    index = order[done]
    place = places[index]
    if place.shape() >= sketch.too_long { break }

    spec before = entries[..end]
    end = file_block(place, index, offsets, index_bits, edit entries, end)
    proof one_more_filed(job, before, entries[..end], done)
    done += 1
  }

  size = end
  done
}

// Returns the new number of entries.
inline fn file_block(
  place: Place,
  index: u32,
  offsets: [[u32; 8]; 8],
  index_bits: IndexBits,
  edit entries: [Entry],
  start: Size,
) -> Size {
  proved require are_offsets(offsets, index_bits),
    index < 1 << index_bits,
    place.shape() < sketch.too_long
  claim result <= entries.size
    and start <= result
    and adds_to(entries[..result], (old entries)[..start], index_bits, index)
  claim every cell: Cell {
    not place.has_cell(cell) or has_entry(entries[..result], index_bits, cell, index)
  }

  // All eight are written, and the unwanted ones overwritten, as a branch would be mispredicted.
  shape = place.shape()
  lowest = (place.lowest_hash() <<% index_bits) | index
  edit block = entries[start..start + 8]
  for k in 0..8 { block[k] = lowest +% offsets[shape][k] }
  end = start + (1 << shape.count_ones())
  prove every at in start..end {
    is_entry(
      entries[at],
      index_bits,
      place.lowest_hash() +% corner_hashes[shape][at - start],
      index,
    )
  } by {
    entry_is_offset(place.lowest_hash(), corner_hashes[shape][at - start], index, index_bits)
  }

  proof block_has_cells(place, index, index_bits, entries[..end], start)
  end
}

const corner_hashes = hashes_by_shape()

// For each shape, what the hashes of its cells add to that of the lowest.
fn hashes_by_shape() -> [[u32; 8]; 8] {
  var hashes = [[u32(0); 8]; 8]
  for shape in 0..8 {
    corners = List.filled_by(8, bit => bit).filter(bit => bit & shape == bit)
    for k, bit in corners { hashes[shape][k] = grid.corner(bit).hash() }
  }

  hashes
}

// Files a segment that's too long for one block of cells, and returns the new number of entries. It
// may cross far more cells than there are buckets, so it's only put in each bucket once.
fn file_pieces(
  segment: Segment,
  cells: Grid,
  index: u32,
  index_bits: IndexBits,
  edit latest: [u32],
  edit entries: List<Entry>,
  start: Size,
) -> Size {
  proved require index < 1 << index_bits, start <= entries.size
  claim result <= entries.size
    and adds_to(entries[..result], (old entries)[..start], index_bits, index)
  claim every cell: Cell {
    not cells.sweeps(segment, cell) or has_entry(entries[..result], index_bits, cell, index)
  }

  var size = start, blocks = cells.blocks(segment)
  while blocks.next() is some(block) {
    invariant size <= entries.size
      and adds_to(entries[..size], (old entries)[..start], index_bits, index)
    invariant every cell: Cell {
      not blocks.has_given(cell) or has_entry(entries[..size], index_bits, cell, index)
    }

    if entries.size - 8 < size { entries.grow_by(size / 8 + 8, 0) }
    size = file_piece(block, index, index_bits, edit latest, edit entries, size)
  }

  size
}

inline fn file_piece(
  block: grid.Block,
  index: u32,
  index_bits: IndexBits,
  edit latest: [u32],
  edit entries: [Entry],
  start: Size,
) -> Size {
  proved require index < 1 << index_bits, start <= entries.size
  claim result <= entries.size
    and adds_to(entries[..result], (old entries)[..start], index_bits, index)
  claim every cell: Cell {
    not block.has(cell) or has_entry(entries[..result], index_bits, cell, index)
  }

  var size = start
  for bit in 0..8 {
    invariant every done in 0..bit {
      (block.fresh >> done) & 1 == 0 or any at in 0..size {
        is_entry(entries[at], index_bits, block.low.hash() +% grid.corner(done).hash(), index)
      }
    }

    if (block.fresh >> bit) & 1 == 0 { continue }

    hash = block.low.hash() +% grid.corner(bit).hash()
    entry = (hash <<% index_bits) | index
    proof entry_is_packed(hash, index, index_bits)
    edit last = latest[entry >> index_bits]
    if entries[..size].get(last) == entry { continue }

    (entries[size], last) = (entry, u32(size))
    size += 1
  }

  prove every cell: Cell {
    every bit in 0..8 {
      if grid.is_corner(block.low, bit, cell) {
        block.low.hash() +% grid.corner(bit).hash() == cell.hash()
      }
    }
  }

  size
}

// The sort is stable, and leaves each bucket's end in `cursors`.
simd fn sort_by_bucket(
  entries: [Entry],
  index_bits: IndexBits,
  edit cursors: [u32],
  edit sorted: [Entry],
) {
  require cursors.size == 1 << most_bucket_bits
  claim entries.size <= sorted.size and is_by_bucket(entries, index_bits, sorted[..entries.size])
  claim are_ends(cursors, sorted[..entries.size], index_bits)

  buckets = 1 << (32 - index_bits)
  counting_sort.sort(
    entries,
    entry => Int(entry >> index_bits),
    proof_only(buckets_of(entries, index_bits)),
    (_, entry) => entry,
    buckets,
    edit cursors,
    edit sorted,
  )
  proof sorted_by_bucket(entries, index_bits, sorted[..entries.size], cursors)
}
