// A flat hash table of the segments in each cell. It's rebuilt in place at every step, by a
// counting sort that puts each bucket's entries side by side, so it allocates only when it has to
// grow.
import ./grid { Cell, Grid }
import ./space { Segment }

// The high half is the hash of a cell, and the low half is the index of a segment. Two cells with
// the same hash act as one, which costs a few comparisons and can't lose a pair.
type Entry = u64

const hash_bits: u64 = 0xffff_ffff_0000_0000

// Only the first `size` items of `filed` and `sorted` belong to the current step.
pub type CellTable {
  size: Size = 0,
  bucket_shift: Int where 32 <= it < 64 = 63,
  filed: List<Entry> = [],
  sorted: List<Entry> = [],
  cursors: List<u32> = [],
}

pub fn CellTable.new() -> CellTable { CellTable {} }

// Replaces the table's contents with these segments.
pub fn CellTable.fill(edit self, grid: Grid, segments: [Segment]) {
  @size = file_all(grid, segments, edit @filed)
  bucket_bits = max(@size.bit_width(), 1)
  @bucket_shift = 64 - bucket_bits
  @cursors.clear()
  @cursors.grow_to(1 << bucket_bits, 0)
  @sorted.grow_to(@size, 0)
  sort_by_bucket(@filed[..@size], @bucket_shift, edit @cursors, edit @sorted)
}

// Calls `visit` with the indexes of two segments, lower first, once for each cell that they share.
pub inline fn CellTable.each_pair(self, visit: fn(u32, u32)) {
  entries = @sorted[..@size]
  var bucket_start = 0
  for at in 1..entries.size {
    entry = entries[at]
    if (entry ^ entries[at - 1]) >> @bucket_shift != 0 { bucket_start = at }
    for earlier in entries[bucket_start..at] {
      if (entry ^ earlier) & hash_bits == 0 and entry != earlier {
        visit(u32.wrap(earlier), u32.wrap(entry))
      }
    }
  }
}

// The hash is linear, so a neighbor's is this cell's plus a constant.
inline fn hash(cell: Cell) -> u64 {
  u64.wrap(cell.x) *% 0x9e37_79b9_7f4a_7c15
    +% u64.wrap(cell.y) *% 0xc2b2_ae3d_27d4_eb4f
    +% u64.wrap(cell.z) *% 0x1656_67b1_9e37_79f9
}

const corner_hashes =
  List.filled_by(8, bit => hash(Cell { x: bit % 2, y: bit / 2 % 2, z: bit / 4 }))

// Writes an entry for each cell of each segment, and returns how many there are.
fn file_all(grid: Grid, segments: [Segment], edit entries: List<Entry>) -> Size {
  var size = 0
  for index, segment in segments {
    owner = u64(u32(index))
    grid.each_block(segment, (low, fresh) => {
      if entries.size < size + 8 { entries.grow_by(size + 8, 0) }

      // All eight are written, and the unwanted ones overwritten, as a branch would be
      // mispredicted.
      base = hash(low)
      for bit in 0..8 {
        entries[size] = ((base +% corner_hashes[bit]) & hash_bits) | owner
        size += (fresh >> bit) & 1
      }
    })
  }

  size
}

// The sort is stable, so each bucket's segments stay in order. `cursors` has to be all zeros.
fn sort_by_bucket(entries: [Entry], shift: Int, edit cursors: [u32], edit sorted: [Entry]) {
  require 32 <= shift < 64

  for entry in entries { cursors[Int(entry >> shift)] += 1 }

  var start: u32 = 0
  for edit cursor in cursors { (cursor, start) = (start, start + cursor) }

  for entry in entries {
    edit cursor = cursors[Int(entry >> shift)]
    sorted[cursor] = entry
    cursor += 1
  }
}
