// The cubic cells that a padded segment sweeps through.
//
// If two objects come within some distance, the point midway between them is within half of that
// from each. So if both paths are padded by half the distance, both cross that point's cell.
import ./approach { AnyInstant, between }
import ./geometry
import ./space { Coordinate, Distance, Segment }

part proofs/grid

// Whatever size is asked for, a step's segments are cut into about this many pieces each at most.
const max_mean_pieces = 32

// A cell's number along each axis. Cell 0 starts at the origin.
pub data Cell { x: Int, y: Int, z: Int }

// The hash is linear, so a neighbor's is this cell's plus a constant. No two cells in a cube of
// this width have the same low 14 bits.
pub const hash_width = 25
pub const hash_strides: [u32; 3] = [1, hash_width, hash_width * hash_width]

pub inline fn Cell.hash(self) -> u32 {
  u32.wrap(@x) +% u32.wrap(@y) *% hash_strides[1] +% u32.wrap(@z) *% hash_strides[2]
}

// One of the eight cells in a block of 2 by 2 by 2, relative to the lowest.
pub inline fn corner(bit: Int) -> Cell { Cell { x: bit % 2, y: bit / 2 % 2, z: bit / 4 } }

// `reach` is the longest piece of a path that's no wider than a cell once it's padded.
pub type Grid {
  pub readonly size: CellSize,
  pub readonly padding: Distance,
  reach: Int where it > 0,
}
  claim @size == @reach + 2 * @padding

pub type CellSize = Int where 0 < it <= 100 * space.limit

// Whether the padded segment touches the cell at any moment.
pub spec fn Grid.sweeps(self, segment: Segment, cell: Cell) -> Bool {
  opaque

  any t: AnyInstant {
    t.is_in_step()
      and @touches_at(segment.from.x, segment.to.x, t, cell.x)
      and @touches_at(segment.from.y, segment.to.y, t, cell.y)
      and @touches_at(segment.from.z, segment.to.z, t, cell.z)
  }
}

spec fn Grid.touches_at(self, from: Int, to: Int, t: AnyInstant, cell: Int) -> Bool {
  (cell * @size - @padding) * t.whole
    <= between(from, to, t.elapsed, t.whole)
    < ((cell + 1) * @size + @padding) * t.whole
}

// Chooses the cells for one step. They have the wanted size, unless that's under twice the distance
// or would cut the segments into too many pieces. With none, the size suits the objects' speed.
pub fn Grid.new(mean_length: Int, distance: Distance, wanted_size: Distance?) -> Grid {
  claim distance <= 2 * result.padding <= distance + 1

  padding = distance.ceil_div(2)
  min_reach = max(distance, mean_length / max_mean_pieces + 1)
  size = max(wanted_size else (mean_length * 5 / 2 + 3 * distance), min_reach + 2 * padding)
  Grid { size, padding, reach: size - 2 * padding }
}

// How far the segment goes along the axis on which it goes farthest.
fn longest_side(segment: Segment) -> Int {
  Segment { from, to } = segment
  max((to.x - from.x).abs(), max((to.y - from.y).abs(), (to.z - from.z).abs()))
}

fn Grid.cell_number(self, coordinate: Int) -> Int { coordinate.floor_div(@size) }

pub fn Grid.piece_count(self, segment: Segment) -> Int {
  claim result > 0 and longest_side(segment) < result * @reach

  longest_side(segment) / @reach + 1
}

// A segment that's cut into pieces, each of which fits in a block of 2 by 2 by 2 cells when it's
// padded. The first `done` have been given out.
pub type Blocks {
  pub readonly grid: Grid,
  pub readonly segment: Segment,
  pieces: Int,
  done: Int = 0,
  x: Walk,
  y: Walk,
  z: Walk,
}
  claim 0 <= @done <= @pieces and @pieces > 0
  claim @x.is_at(@grid, @segment.from.x, @segment.to.x, @pieces, @done)
  claim @y.is_at(@grid, @segment.from.y, @segment.to.y, @pieces, @done)
  claim @z.is_at(@grid, @segment.from.z, @segment.to.z, @pieces, @done)

pub inline fn Grid.blocks(self, segment: Segment) -> Blocks {
  claim result.grid == self and result.segment == segment
  claim every cell: Cell { not result.has_given(cell) }

  pieces = @piece_count(segment)
  Blocks {
    grid: self,
    segment,
    pieces,
    x: Walk.new(segment.from.x, segment.to.x, pieces),
    y: Walk.new(segment.from.y, segment.to.y, pieces),
    z: Walk.new(segment.from.z, segment.to.z, pieces),
  }
}

pub spec fn Blocks.has_given(self, cell: Cell) -> Bool {
  opaque

  any piece in 0..@done { @grid.piece_touches(@segment, @pieces, piece, cell) }
}

// `fresh` has a bit for each `corner` whose cell no earlier piece has touched.
pub data Block { low: Cell, fresh: Int }

pub spec fn Block.has(self, cell: Cell) -> Bool {
  any bit in 0..8 { (@fresh >> bit) & 1 == 1 and is_corner(@low, bit, cell) }
}

pub spec fn is_corner(low: Cell, bit: Int, cell: Cell) -> Bool {
  cell.x == low.x + bit % 2 and cell.y == low.y + bit / 2 % 2 and cell.z == low.z + bit / 4
}

pub inline fn Blocks.next(edit self) -> Block? {
  claim @grid == old @grid and @segment == old @segment
  claim every cell: Cell {
    if result is some(block) {
      not @has_given(cell) or (old self).has_given(cell) or block.has(cell)
    } else {
      not @grid.sweeps(@segment, cell) or (old self).has_given(cell)
    }
  }

  if @done == @pieces {
    prove every cell: Cell {
      if @grid.sweeps(@segment, cell) { @has_given(cell) }
    } by {
      some_piece_touches(@grid, @segment, @pieces, cell)
    }

    return none
  }

  x = @x.advanced(
    @grid,
    proof_only(@segment.from.x),
    proof_only(@segment.to.x),
    @pieces,
    proof_only(@done),
  )
  y = @y.advanced(
    @grid,
    proof_only(@segment.from.y),
    proof_only(@segment.to.y),
    @pieces,
    proof_only(@done),
  )
  z = @z.advanced(
    @grid,
    proof_only(@segment.from.z),
    proof_only(@segment.to.z),
    @pieces,
    proof_only(@done),
  )
  block = fresh_block([@x.cells, @y.cells, @z.cells], [x.cells, y.cells, z.cells])
  (@x, @y, @z, @done) = (x, y, z, @done + 1)
  block
}

// The cells from `low` to `high` along one axis.
data Cells { low: Int = 0, high: Int = -1 }

spec fn is_among(cell: Cell, box: [Cells; 3]) -> Bool {
  box[0].low <= cell.x <= box[0].high
    and box[1].low <= cell.y <= box[1].high
    and box[2].low <= cell.z <= box[2].high
}

// A straight path never returns to a cell, so only the last piece can have touched these.
inline fn fresh_block(last: [Cells; 3], now: [Cells; 3]) -> Block {
  proved require every cells in now { cells.high <= cells.low + 1 }
  claim every cell: Cell {
    if is_among(cell, now) and not is_among(cell, last) { result.has(cell) }
  }

  low = Cell { x: now[0].low, y: now[1].low, z: now[2].low }
  fresh = corners_among(low, now) & ~corners_among(low, last)
  prove every cell: Cell {
    if is_among(cell, now) and not is_among(cell, last) { Block { low, fresh }.has(cell) }
  } by {
    spec bit = cell.x - low.x + 2 * (cell.y - low.y) + 4 * (cell.z - low.z)
    prove 0 <= bit < 8 and is_corner(low, bit, cell)
    prove (fresh >> bit) & 1 == 1
  }

  Block { low, fresh }
}

inline fn corners_among(low: Cell, box: [Cells; 3]) -> Int {
  claim 0 <= result < 256
  claim every bit in 0..8 {
    ((result >> bit) & 1 == 1)
      == (box[0].low <= low.x + bit % 2 <= box[0].high
        and box[1].low <= low.y + bit / 2 % 2 <= box[1].high
        and box[2].low <= low.z + bit / 4 <= box[2].high)
  }

  halves_among(low.x, box[0], 0b0101_0101)
    & halves_among(low.y, box[1], 0b0011_0011)
    & halves_among(low.z, box[2], 0b0000_1111)
}

// `lower` masks the corners in the block's lower half.
inline fn halves_among(low: Int, cells: Cells, lower: Int) -> Int {
  (if (cells.low <= low) & (low <= cells.high) { lower } else { 0 })
    | (if (cells.low <= low + 1) & (low < cells.high) { lower ^ 0xff } else { 0 })
}

// Progress along one axis, in equal pieces. The exact position is `at + carry / pieces`, and the
// last piece touched `cells`.
type Walk { at: Int, carry: Int = 0, stride: Int, remainder: Int, cells: Cells = Cells {} }

inline fn Walk.new(from: Coordinate, to: Coordinate, pieces: Int) -> Walk {
  stride = (to - from).floor_div(pieces)
  Walk { at: from, stride, remainder: to - from - stride * pieces }
}

// Moves on by one piece.
inline fn Walk.advanced(
  self,
  grid: Grid,
  from: ProofOnly<Coordinate>,
  to: ProofOnly<Coordinate>,
  pieces: Int,
  done: ProofOnly<Int>,
) -> Walk {
  proved require @is_at(grid, from, to, pieces, done), done >= 0
  claim result.is_at(grid, from, to, pieces, done + 1)
  claim result.cells.high <= result.cells.low + 1

  overflow = Int(@carry + @remainder >= pieces)
  (at, carry) = (@at + @stride + overflow, @carry + @remainder - overflow * pieces)
  prove at == piece_start(from, to, pieces, done + 1)
  prove -grid.reach <= at - @at <= grid.reach
  low = grid.cell_number(min(@at, at) - grid.padding)
  high = grid.cell_number(max(@at, at) + grid.padding)
  prove @at == piece_start(from, to, pieces, done)
  prove every cell: Int {
    (low <= cell <= high) == grid.touches_along(from, to, pieces, done, cell)
  } by {
    cell_is_below(grid, min(@at, at) - grid.padding, cell + 1)
    cell_is_below(grid, max(@at, at) + grid.padding, cell)
  }

  Walk { ..self, at, carry, cells: Cells { low, high } }
}
