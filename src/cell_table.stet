// A flat hash table of the segments in each cell. It's rebuilt in place at every step, by two
// counting sorts, so it allocates only when it has to grow. Each bucket's entries end up side by
// side, in order of their lowest level. Two cells in one bucket act as one, which can't lose a
// pair.
import ./counting_sort { rank }
import ./grid { Grid }
import ./sketch { Place, Scale }
import ./tracks { Step }

// More buckets than this wouldn't stay in the nearest cache.
const most_bucket_bits = 14

// The high bits are a bucket, which is the low bits of a cell's hash. The rest are a segment's
// index.
pub type Entry = u32

type IndexBits = Int where 32 - most_bucket_bits <= it < 32

// Only the first `size` items of `filed` and `sorted` belong to the current step.
pub type CellTable {
  pub readonly index_bits: IndexBits = 31,
  size: Size = 0,
  filed: List<Entry> = [],
  sorted: List<Entry> = [],
  cursors: List<u32> = List.filled(1 << most_bucket_bits, 0),
}

pub fn CellTable.new() -> CellTable { CellTable {} }

pub fn CellTable.entries(self) -> [Entry] { @sorted[..@size] }

// The index in `entries` at which this entry's bucket ends.
pub fn CellTable.bucket_end(self, entry: Entry) -> Size { @cursors[entry >> @index_bits] }

// Replaces the table's contents with the step's segments, which have these places.
pub fn CellTable.fill(edit self, step: Step, scale: Scale, places: [Place]) {
  proved require every place in places { place.level() < scale.levels }

  @sorted.grow_to(places.size, 0)
  sort_by_level(places, scale.levels, edit @cursors[..sketch.most_levels], edit @sorted)

  // A few segments get a few buckets, as each has to be cleared.
  count_bits = places.size.bit_width()
  @index_bits = max(32 - min(count_bits + 2, most_bucket_bits), count_bits)
  @size = file_all(step, scale.grid, places, @sorted[..places.size], @index_bits, edit @filed)
  @sorted.grow_to(@size, 0)
  sort_by_bucket(@filed[..@size], @index_bits, edit @cursors, edit @sorted)
}

// Writes the segments' indexes to `order`.
simd fn sort_by_level(places: [Place], levels: Size, edit cursors: [u32], edit order: [u32]) {
  require cursors.size == sketch.most_levels, places.size < 1 << 31
  proved require every place in places { place.level() < levels }

  counting_sort.sort(
    places,
    place => place.level(),
    proof_only(levels_of(places)),
    (index, _) => u32.wrap(index),
    levels,
    edit cursors,
    edit order,
  )
}

// Writes an entry for each cell of each segment, and returns how many there are.
fn file_all(
  step: Step,
  cells: Grid,
  places: [Place],
  order: [u32],
  index_bits: IndexBits,
  edit entries: List<Entry>,
) -> Size {
  var offsets = corner_hashes
  for edit row in offsets {
    for k in 0..8 { row[k] = row[k] <<% index_bits }
  }

  var size: Size = 0, done: Size = 0
  while done < order.size {
    if entries.size - 8 < size { entries.grow_by(size / 8 + 8, 0) }
    done += file_blocks(places, order[done..], offsets, index_bits, edit entries, edit size)
    if order.get(done) is some(index) and places[index].shape() >= sketch.too_long {
      size = file_pieces(step, cells, index, index_bits, edit entries, size)
      done += 1
    }
  }

  size
}

// Files segments until one is too long or `entries` is nearly full, and returns how many it filed.
simd fn file_blocks(
  places: [Place],
  order: [u32],
  offsets: [[u32; 8]; 8],
  index_bits: IndexBits,
  edit entries: [Entry],
  edit size: Size,
) -> Size {
  var end = size, done = 0
  last = entries.size - 8
  while done < order.size and end <= last {
    index = order[done]
    place = places[index]
    shape = place.shape()
    if shape >= sketch.too_long { break }

    // All eight are written, and the unwanted ones overwritten, as a branch would be mispredicted.
    lowest = (place.lowest_hash() <<% index_bits) | index
    edit block = entries[end..end + 8]
    for k in 0..8 { block[k] = lowest +% offsets[shape][k] }
    end += 1 << shape.count_ones()
    done += 1
  }

  size = end
  done
}

const corner_hashes = hashes_by_shape()

// For each shape, what the hashes of its cells add to that of the lowest.
fn hashes_by_shape() -> [[u32; 8]; 8] {
  var hashes = [[u32(0); 8]; 8]
  for shape in 0..8 {
    corners = List.filled_by(8, bit => bit).filter(bit => bit & shape == bit)
    for k, bit in corners { hashes[shape][k] = grid.corner(bit).hash() }
  }

  hashes
}

// Files a segment that's too long for one block of cells, and returns the new number of entries.
fn file_pieces(
  step: Step,
  cells: Grid,
  index: u32,
  index_bits: IndexBits,
  edit entries: List<Entry>,
  start: Size,
) -> Size {
  var size = start
  var blocks = cells.blocks(step.segment(index))
  while blocks.next() is some(grid.Block { low, fresh }) {
    if entries.size - 8 < size { entries.grow_by(size / 8 + 8, 0) }
    for bit in 0..8 {
      entries[size] = ((low.hash() +% grid.corner(bit).hash()) <<% index_bits) | index
      size += (fresh >> bit) & 1
    }
  }

  size
}

// The sort is stable, and leaves each bucket's end in `cursors`.
simd fn sort_by_bucket(
  entries: [Entry],
  index_bits: IndexBits,
  edit cursors: [u32],
  edit sorted: [Entry],
) {
  require cursors.size == 1 << most_bucket_bits

  buckets = 1 << (32 - index_bits)
  counting_sort.sort(
    entries,
    entry => Int(entry >> index_bits),
    proof_only(buckets_of(entries, index_bits)),
    (_, entry) => entry,
    buckets,
    edit cursors,
    edit sorted,
  )
}

spec fn levels_of(places: [Place]) -> List<Int> { places.map(place => place.level()) }

spec fn buckets_of(entries: [Entry], index_bits: IndexBits) -> List<Int> {
  entries.map(entry => Int(entry >> index_bits))
}
