// The cubic cells that a padded segment sweeps through.
//
// If two objects come within some distance, the point midway between them is within half of that
// from each. So if both paths are padded by half the distance, both cross that point's cell.
import ./space { Coordinate, Distance, Segment }

// Whatever size is asked for, a step's segments are cut into about this many pieces each at most.
const max_mean_pieces = 32

// A cell's number along each axis. Cell 0 starts at the origin.
pub data Cell { x: Int, y: Int, z: Int }

// The hash is linear, so a neighbor's is this cell's plus a constant. No two cells in a cube of
// this width have the same low 14 bits.
pub const hash_width = 25
pub const hash_strides: [u32; 3] = [1, hash_width, hash_width * hash_width]

pub inline fn Cell.hash(self) -> u32 {
  u32.wrap(@x) +% u32.wrap(@y) *% hash_strides[1] +% u32.wrap(@z) *% hash_strides[2]
}

// One of the eight cells in a block of 2 by 2 by 2, relative to the lowest.
pub inline fn corner(bit: Int) -> Cell { Cell { x: bit % 2, y: bit / 2 % 2, z: bit / 4 } }

// `reach` is the longest piece of a path that's no wider than a cell once it's padded.
pub type Grid { pub readonly size: Int where it > 0, padding: Distance, reach: Int where it > 0 }

// Chooses the cells for one step. They have the wanted size, unless that's under twice the distance
// or would cut the segments into too many pieces. With none, the size suits the objects' speed.
pub fn Grid.new(mean_length: Int, distance: Distance, wanted_size: Distance?) -> Grid {
  padding = distance.ceil_div(2)
  min_reach = max(distance, mean_length / max_mean_pieces + 1)
  size = max(wanted_size else (mean_length * 5 / 2 + 3 * distance), min_reach + 2 * padding)
  Grid { size, padding, reach: size - 2 * padding }
}

// How far the segment goes along the axis on which it goes farthest.
fn span(segment: Segment) -> Int {
  Segment { from, to } = segment
  max((to.x - from.x).abs(), max((to.y - from.y).abs(), (to.z - from.z).abs()))
}

fn Grid.cell_number(self, coordinate: Int) -> Int { coordinate.floor_div(@size) }

pub fn Grid.piece_count(self, segment: Segment) -> Int { span(segment) / @reach + 1 }

// Cuts the segment into pieces, each of which fits in a block of 2 by 2 by 2 cells when it's
// padded. `visit` gets the block's lowest cell, and a mask of the block's cells that this piece is
// the first to touch. It has a bit for each `corner`.
pub inline fn Grid.each_block(self, segment: Segment, visit: fn(Cell, Int)) {
  pieces = @piece_count(segment)
  var x = Walk.new(segment.from.x, segment.to.x, pieces)
  var y = Walk.new(segment.from.y, segment.to.y, pieces)
  var z = Walk.new(segment.from.z, segment.to.z, pieces)
  for _ in 0..pieces {
    (touched_x, seen_x) = x.advance(self, pieces, 0b0101_0101)
    (touched_y, seen_y) = y.advance(self, pieces, 0b0011_0011)
    (touched_z, seen_z) = z.advance(self, pieces, 0b0000_1111)

    // A straight path never returns to a cell, so only the last piece can have touched these.
    fresh = touched_x & touched_y & touched_z & ~(seen_x & seen_y & seen_z)
    visit(Cell { x: x.low, y: y.low, z: z.low }, fresh)
  }
}

// Progress along one axis, in equal pieces. The exact position is `at + carry / pieces`. The last
// piece touched the cells from `low` to `high`.
type Walk { at: Int, carry: Int = 0, stride: Int, remainder: Int, low: Int = 0, high: Int = -1 }

inline fn Walk.new(from: Coordinate, to: Coordinate, pieces: Int) -> Walk {
  stride = (to - from).floor_div(pieces)
  Walk { at: from, stride, remainder: to - from - stride * pieces }
}

// Moves on by one piece. Judging by this axis alone, it returns the masks of the block's cells that
// this piece touches, and that the one before it touched. `lower` masks the block's lower half.
inline fn Walk.advance(edit self, grid: Grid, pieces: Int, lower: Int) -> (Int, Int) {
  start = @at
  @carry += @remainder
  overflow = Int(@carry >= pieces)
  @carry -= overflow * pieces
  @at += @stride + overflow

  low = grid.cell_number(min(start, @at) - grid.padding)
  high = grid.cell_number(max(start, @at) + grid.padding)
  upper = lower ^ 0xff
  touched = lower | (upper * (high - low))
  seen =
    (lower * Int((@low <= low) & (low <= @high))) | (upper * Int((@low <= low + 1) & (low < @high)))
  @low = low
  @high = high
  (touched, seen)
}
