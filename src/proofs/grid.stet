part of grid

// Where a piece starts along one axis, rounded down.
spec fn piece_start(from: Int, to: Int, pieces: Int, piece: Int) -> Int {
  if pieces > 0 { (from * pieces + (to - from) * piece).floor_div(pieces) } else { from }
}

pub spec fn Grid.reaches(self, low: Int, high: Int, cell: Int) -> Bool {
  cell * @size <= high + @padding and low - @padding < (cell + 1) * @size
}

spec fn Grid.touches_along(self, from: Int, to: Int, pieces: Int, piece: Int, cell: Int) -> Bool {
  opaque

  (start, end) = (piece_start(from, to, pieces, piece), piece_start(from, to, pieces, piece + 1))
  @reaches(min(start, end), max(start, end), cell)
}

spec fn Grid.piece_touches(self, segment: Segment, pieces: Int, piece: Int, cell: Cell) -> Bool {
  @touches_along(segment.from.x, segment.to.x, pieces, piece, cell.x)
    and @touches_along(segment.from.y, segment.to.y, pieces, piece, cell.y)
    and @touches_along(segment.from.z, segment.to.z, pieces, piece, cell.z)
}

spec fn Walk.is_at(self, grid: Grid, from: Int, to: Int, pieces: Int, done: Int) -> Bool {
  0 <= @remainder < pieces
    and @stride * pieces + @remainder == to - from
    and -pieces * grid.reach < to - from < pieces * grid.reach
    and 0 <= @carry < pieces
    and @at * pieces + @carry == from * pieces + (to - from) * done
    and every cell: Int {
      (@cells.low <= cell <= @cells.high)
        == (done > 0 and grid.touches_along(from, to, pieces, done - 1, cell))
    }
}

proof fn cell_is_below(grid: Grid, coordinate: Int, cell: Int) {
  claim (coordinate.floor_div(grid.size) < cell) == (coordinate < cell * grid.size)
}

proof fn some_piece_touches(grid: Grid, segment: Segment, pieces: Int, cell: Cell) {
  require grid.sweeps(segment, cell), pieces > 0
  claim any piece in 0..pieces { grid.piece_touches(segment, pieces, piece, cell) }

  prove every t: AnyInstant {
    if t.is_in_step()
        and grid.touches_at(segment.from.x, segment.to.x, t, cell.x)
        and grid.touches_at(segment.from.y, segment.to.y, t, cell.y)
        and grid.touches_at(segment.from.z, segment.to.z, t, cell.z) {
      any piece in 0..pieces { grid.piece_touches(segment, pieces, piece, cell) }
    }
  } by {
    piece = min(t.elapsed * pieces / t.whole, pieces - 1)
    its_piece_touches(grid, segment.from.x, segment.to.x, t, pieces, piece, cell.x)
    its_piece_touches(grid, segment.from.y, segment.to.y, t, pieces, piece, cell.y)
    its_piece_touches(grid, segment.from.z, segment.to.z, t, pieces, piece, cell.z)
  }
}

proof fn its_piece_touches(
  grid: Grid,
  from: Int,
  to: Int,
  t: AnyInstant,
  pieces: Int,
  piece: Int,
  cell: Int,
) {
  require t.is_in_step(), pieces > 0, grid.touches_at(from, to, t, cell)
  require piece * t.whole <= t.elapsed * pieces <= (piece + 1) * t.whole
  claim grid.touches_along(from, to, pieces, piece, cell)

  (start, end) = (from * pieces + (to - from) * piece, from * pieces + (to - from) * (piece + 1))
  now = between(from, to, t.elapsed, t.whole)
  (low, high) = (cell * grid.size - grid.padding, (cell + 1) * grid.size + grid.padding)
  if from <= to {
    rounded_down(start, end, pieces, now, t.whole, low, high)
  } else {
    rounded_down(end, start, pieces, now, t.whole, low, high)
  }
}

proof fn rounded_down(
  start: Int,
  end: Int,
  pieces: Int,
  now: Int,
  whole: Int,
  low: Int,
  high: Int,
) {
  require pieces > 0,
    whole > 0,
    start * whole <= now * pieces <= end * whole,
    low * whole <= now < high * whole
  claim start.floor_div(pieces) < high and low <= end.floor_div(pieces)

  prove start < high * pieces and low * pieces <= end
}

// A padded segment stays in its padded box.
pub proof fn within_box(grid: Grid, segment: Segment, cell: Cell) {
  require grid.sweeps(segment, cell)
  claim grid.reaches(min(segment.from.x, segment.to.x), max(segment.from.x, segment.to.x), cell.x)
  claim grid.reaches(min(segment.from.y, segment.to.y), max(segment.from.y, segment.to.y), cell.y)
  claim grid.reaches(min(segment.from.z, segment.to.z), max(segment.from.z, segment.to.z), cell.z)
}

// Two segments that come within twice the padding both touch the cell that's midway between them.
pub proof fn share_a_cell(grid: Grid, a: Segment, b: Segment, t: AnyInstant, distance: Distance) {
  require geometry.meet_at(a, b, t, distance), distance <= 2 * grid.padding
  claim any cell: Cell { grid.sweeps(a, cell) and grid.sweeps(b, cell) }

  apart = geometry.mix(
    geometry.place_of(b.from).minus(geometry.place_of(a.from)),
    geometry.place_of(b.to).minus(geometry.place_of(a.to)),
    t,
  )
  geometry.in_box(apart, distance * t.whole)
  prove distance * t.whole <= 2 * grid.padding * t.whole
  both_touch(grid, a.from.x, a.to.x, b.from.x, b.to.x, t)
  both_touch(grid, a.from.y, a.to.y, b.from.y, b.to.y, t)
  both_touch(grid, a.from.z, a.to.z, b.from.z, b.to.z, t)
  cell = Cell {
    x: grid.midway(a.from.x + b.from.x, a.to.x + b.to.x, t),
    y: grid.midway(a.from.y + b.from.y, a.to.y + b.to.y, t),
    z: grid.midway(a.from.z + b.from.z, a.to.z + b.to.z, t),
  }

  prove grid.sweeps(a, cell) and grid.sweeps(b, cell)
}

// Takes the sums of the two segments' coordinates.
spec fn Grid.midway(self, from: Int, to: Int, t: AnyInstant) -> Int {
  opaque

  if t.whole > 0 {
    between(from, to, t.elapsed, t.whole).floor_div(2 * t.whole * @size)
  } else {
    0
  }
}

proof fn both_touch(
  grid: Grid,
  a_from: Coordinate,
  a_to: Coordinate,
  b_from: Coordinate,
  b_to: Coordinate,
  t: AnyInstant,
) {
  require t.is_in_step()
  require -2 * grid.padding * t.whole
    <= between(b_from - a_from, b_to - a_to, t.elapsed, t.whole)
    <= 2 * grid.padding * t.whole

  spec cell = grid.midway(a_from + b_from, a_to + b_to, t)
  claim grid.touches_at(a_from, a_to, t, cell) and grid.touches_at(b_from, b_to, t, cell)
  claim -space.limit <= cell <= space.limit

  sum = between(a_from + b_from, a_to + b_to, t.elapsed, t.whole)
  prove cell * (2 * t.whole * grid.size) <= sum < (cell + 1) * (2 * t.whole * grid.size)
}

pub proof fn hash_is_linear(low: Cell, bit: Int, cell: Cell) {
  require 0 <= bit < 8, is_corner(low, bit, cell)
  claim low.hash() +% corner(bit).hash() == cell.hash()
}
