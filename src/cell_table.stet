// A flat hash table of the segments in each cell. It's rebuilt in place at every step, by a
// counting sort that puts each bucket's entries side by side, so it allocates only when it has to
// grow.
import ./grid { Cell, Grid }
import ./space { Segment }

// The high half is the hash of a cell, and the low half is the index of a segment. Two cells with
// the same hash act as one, which costs a few comparisons and can't lose a pair.
pub type Entry { bits: u64 }

pub inline fn Entry.segment(self) -> u32 { u32.wrap(@bits) }

const unused = Entry { bits: 0 }

const hash_bits: u64 = 0xffff_ffff_0000_0000

// Only the first `size` items of `filed` and `sorted` belong to the current step.
pub type CellTable {
  size: Size = 0,
  filed: List<Entry> = [],
  sorted: List<Entry> = [],
  cursors: List<u32> = [],
}

pub fn CellTable.new() -> CellTable { CellTable {} }

// Replaces the table's contents with these segments.
pub fn CellTable.fill(edit self, grid: Grid, segments: [Segment]) {
  @size = file_all(grid, segments, edit @filed)
  bucket_bits = max(@size.bit_width() - 1, 1)
  @cursors.clear()
  @cursors.grow_to(1 << bucket_bits, 0)
  @sorted.grow_to(@size, unused)
  sort_by_bucket(@filed[..@size], 64 - bucket_bits, edit @cursors, edit @sorted)
  separate_cells(edit @sorted[..@size])
}

// Calls `visit` with the entries of each cell that has two or more, in order of segment.
pub inline fn CellTable.each_shared_cell(self, visit: fn([Entry])) {
  entries = @sorted[..@size]
  var start = 0
  while start < entries.size {
    var end = start + 1
    while end < entries.size and (entries[end].bits ^ entries[start].bits) & hash_bits == 0 {
      end += 1
    }

    if end - start > 1 { visit(entries[start..end]) }
    start = end
  }
}

// The hash is linear, so a neighbor's is this cell's plus a constant.
inline fn hash(cell: Cell) -> u64 {
  u64.wrap(cell.x) *% 0x9e37_79b9_7f4a_7c15
    +% u64.wrap(cell.y) *% 0xc2b2_ae3d_27d4_eb4f
    +% u64.wrap(cell.z) *% 0x1656_67b1_9e37_79f9
}

const corner_hashes =
  List.filled_by(8, bit => hash(Cell { x: bit % 2, y: bit / 2 % 2, z: bit / 4 }))

// Writes an entry for each cell of each segment, and returns how many there are.
fn file_all(grid: Grid, segments: [Segment], edit entries: List<Entry>) -> Size {
  var size = 0
  for index, segment in segments {
    owner = u64(u32(index))
    grid.each_block(segment, (low, fresh) => {
      if entries.size < size + 8 { entries.grow_by(size + 8, unused) }

      // All eight are written, and the unwanted ones overwritten, as a branch would be
      // mispredicted.
      base = hash(low)
      for bit in 0..8 {
        entries[size] = Entry { bits: ((base +% corner_hashes[bit]) & hash_bits) | owner }
        size += (fresh >> bit) & 1
      }
    })
  }

  size
}

// The sort is stable, so each bucket's segments stay in order. `cursors` has to be all zeros.
fn sort_by_bucket(entries: [Entry], shift: Int, edit cursors: [u32], edit sorted: [Entry]) {
  require 32 <= shift < 64

  for entry in entries { cursors[Int(entry.bits >> shift)] += 1 }

  var start: u32 = 0
  for edit cursor in cursors { (cursor, start) = (start, start + cursor) }

  for entry in entries {
    edit cursor = cursors[Int(entry.bits >> shift)]
    sorted[cursor] = entry
    cursor += 1
  }
}

// Brings each cell's entries together where two cells have one bucket. That's rare, so an insertion
// sort has little to move.
fn separate_cells(edit entries: [Entry]) {
  for next in 1..entries.size {
    var at = next
    while at > 0 and entries[at].bits < entries[at - 1].bits {
      entries.swap(at - 1, at)
      at -= 1
    }
  }
}
