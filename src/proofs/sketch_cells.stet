// A place has every cell that its segment sweeps, unless it's too long.
part of sketch

proof fn place_covers(scale: Scale, chord: Chord, segment: Segment) {
  require chord.stands_for(segment)
  claim scale.place(chord).covers(scale.grid, segment)
  claim scale.place(chord).level() == scale.lowest_level(chord)

  ends_are_inside(chord, segment)
  geometry.in_box(place_of(segment.from), chord.whole_radius())
  geometry.in_box(place_of(segment.to), chord.whole_radius())
  spot_is_bounded(chord.from, segment.from)
  spot_is_bounded(chord.to, segment.to)
  (padding, per_cell) =
    (padding_for(chord.outer_square().sqrt(), scale.distance), 1.0 / F32(scale.grid.size))
  extent = chord.whole_radius() + scale.grid.padding
  padding_is_enough(
    chord.outer_square().sqrt(),
    chord.whole_radius(),
    scale.distance,
    scale.grid.padding,
  )
  span_covers(scale.grid, chord.from[0], chord.to[0], segment.from.x, segment.to.x, padding, extent)
  span_covers(scale.grid, chord.from[1], chord.to[1], segment.from.y, segment.to.y, padding, extent)
  span_covers(scale.grid, chord.from[2], chord.to[2], segment.from.z, segment.to.z, padding, extent)
  x = Side.of(chord.from[0], chord.to[0], padding, per_cell)
  y = Side.of(chord.from[1], chord.to[1], padding, per_cell)
  z = Side.of(chord.from[2], chord.to[2], padding, per_cell)
  sides_cover(scale.grid, segment, scale.lowest_level(chord), x, y, z)
}

spec fn Side.covers(self, cells: Grid, from: Int, to: Int) -> Bool {
  -farthest_cell <= @low <= farthest_cell
    and -farthest_cell <= @high <= farthest_cell
    and (@high - @low >= 2
      or (@low * cells.size <= min(from, to) - cells.padding
        and max(from, to) + cells.padding < (@high + 1) * cells.size))
}

proof fn sides_cover(cells: Grid, segment: Segment, level: u32, x: Side, y: Side, z: Side) {
  require level < most_levels, x.covers(cells, segment.from.x, segment.to.x)
  require y.covers(cells, segment.from.y, segment.to.y),
    z.covers(cells, segment.from.z, segment.to.z)

  spec place = Place.of(level, x, y, z)
  claim place.covers(cells, segment) and place.level() == level

  place_is_packed(level, x, y, z)
  if place.shape() < too_long {
    prove every cell: Cell {
      if cells.sweeps(segment, cell) { place.has_cell(cell) }
    } by {
      grid.within_box(cells, segment, cell)
      in_side(cells, x, segment.from.x, segment.to.x, cell.x)
      in_side(cells, y, segment.from.y, segment.to.y, cell.y)
      in_side(cells, z, segment.from.z, segment.to.z, cell.z)
      bit = cell.x - x.low + 2 * (cell.y - y.low) + 4 * (cell.z - z.low)
      prove 0 <= bit < 8 and bit & place.shape() == bit
      grid.hash_is_linear(Cell { x: x.low, y: y.low, z: z.low }, bit, cell)
      prove u16.wrap(place.lowest_hash() +% grid.corner(bit).hash()) == u16.wrap(cell.hash())
    }
  }
}

proof fn in_side(cells: Grid, side: Side, from: Int, to: Int, cell: Int) {
  require side.covers(cells, from, to),
    side.high - side.low < 2,
    cells.reaches(min(from, to), max(from, to), cell)
  claim side.low <= cell <= side.high
}

proof fn place_is_packed(level: u32, x: Side, y: Side, z: Side) {
  require level < most_levels
  require every side in [x, y, z] {
    -farthest_cell <= side.low <= farthest_cell and -farthest_cell <= side.high <= farthest_cell
  }

  spec place = Place.of(level, x, y, z)
  claim place.level() == level
  claim u16.wrap(place.lowest_hash()) == u16.wrap(Cell { x: x.low, y: y.low, z: z.low }.hash())
  claim if place.shape() < too_long {
    x.high - x.low < 2
      and y.high - y.low < 2
      and z.high - z.low < 2
      and place.shape() == Int(x.high > x.low) + 2 * Int(y.high > y.low) + 4 * Int(z.high > z.low)
  }

  fields_are_apart(
    level,
    Cell { x: x.low, y: y.low, z: z.low }.hash(),
    x.shape(0) | y.shape(1) | z.shape(2),
  )
}

proof fn fields_are_apart(level: u32, hash: u32, shape: u32) {
  require level < most_levels, shape < 16

  spec place = Place { bits: level | ((hash & 0xffff) << 12) | (shape << 28) }
  claim place.level() == level
    and u16.wrap(place.lowest_hash()) == u16.wrap(hash)
    and place.shape() == shape
}

// No padded coordinate is farther from zero than this.
type Extent = Int where 1 <= it <= 7 * space.limit

// The float has a little over a part in a million of `extent` to spare.
spec fn is_ample(padding: F32, exact: Distance, extent: Extent) -> Bool {
  0.0 <= padding <= 1e17
    and F64(padding) >= F64(exact) + F64(extent) * 1.5e-6
    and F64(padding) <= F64(extent) * 2.0
}

proof fn padding_is_enough(radius: F32, whole: Int, distance: Distance, exact: Distance) {
  require is_just_above(whole, radius), distance <= 2 * exact <= distance + 1
  claim is_ample(padding_for(radius, distance), exact, whole + exact)
}

proof fn span_covers(
  cells: Grid,
  from: F32,
  to: F32,
  exact_from: Coordinate,
  exact_to: Coordinate,
  padding: F32,
  extent: Extent,
) {
  require is_near(from, exact_from), is_near(to, exact_to), from.abs() <= 2e16, to.abs() <= 2e16
  require max(exact_from.abs(), exact_to.abs()) + cells.padding <= extent,
    is_ample(padding, cells.padding, extent)
  claim Side.of(from, to, padding, 1.0 / F32(cells.size)).covers(cells, exact_from, exact_to)

  (low, high) = (min(exact_from, exact_to), max(exact_from, exact_to))
  is_off_within(from, exact_from, extent)
  is_off_within(to, exact_to, extent)
  ends_keep_order(from, to, exact_from, exact_to, extent)
  padded_down(smaller(from, to), low, padding, cells.padding, extent)
  padded_up(larger(from, to), high, padding, cells.padding, extent)
  cell_below(smaller(from, to) - padding, low - cells.padding, extent, cells.size)
  cell_above(larger(from, to) + padding, high + cells.padding, extent, cells.size)
}

spec fn is_within_a_part(rough: F32, exact: Coordinate, extent: Extent) -> Bool {
  rough.abs() <= 2e16
    and -extent <= exact <= extent
    and (F64(rough) - F64(exact)).abs() <= F64(extent) * 1.5e-7
}

proof fn is_off_within(rough: F32, exact: Coordinate, extent: Extent) {
  require is_near(rough, exact), rough.abs() <= 2e16, -extent <= exact <= extent
  claim (F64(rough) - F64(exact)).abs() <= F64(extent) * 1.3e-7
}

proof fn ends_keep_order(
  from: F32,
  to: F32,
  exact_from: Coordinate,
  exact_to: Coordinate,
  extent: Extent,
) {
  require from.abs() <= 2e16,
    to.abs() <= 2e16,
    -extent <= exact_from <= extent,
    -extent <= exact_to <= extent
  require (F64(from) - F64(exact_from)).abs() <= F64(extent) * 1.3e-7,
    (F64(to) - F64(exact_to)).abs() <= F64(extent) * 1.3e-7
  claim is_within_a_part(smaller(from, to), min(exact_from, exact_to), extent) by {
    cases exact_from <= exact_to
  }

  claim is_within_a_part(larger(from, to), max(exact_from, exact_to), extent) by {
    cases exact_from <= exact_to
  }
}

spec fn is_inside(edge: F32, extent: Extent) -> Bool {
  edge.abs() <= 2e17 and F64(edge).abs() <= F64(extent) * 3.01
}

proof fn padded_down(
  rough: F32,
  exact: Coordinate,
  padding: F32,
  exact_padding: Distance,
  extent: Extent,
) {
  require is_within_a_part(rough, exact, extent),
    is_ample(padding, exact_padding, extent),
    exact_padding <= extent
  claim is_inside(rough - padding, extent)
  claim F64(exact - exact_padding) - F64(rough - padding) >= F64(extent) * 1e-6 by {
    cases rough - padding >= 0.0
  }
}

proof fn padded_up(
  rough: F32,
  exact: Coordinate,
  padding: F32,
  exact_padding: Distance,
  extent: Extent,
) {
  require is_within_a_part(rough, exact, extent),
    is_ample(padding, exact_padding, extent),
    exact_padding <= extent
  claim is_inside(rough + padding, extent)
  claim F64(rough + padding) - F64(exact + exact_padding) >= F64(extent) * 1e-6 by {
    cases rough + padding >= 0.0
  }
}

proof fn cell_below(edge: F32, exact: Int, extent: Extent, size: grid.CellSize) {
  require is_inside(edge, extent),
    -2 * space.limit <= exact <= 2 * space.limit,
    -extent <= exact <= extent
  require F64(exact) - F64(edge) >= F64(extent) * 1e-6

  spec cell = (edge * (1.0 / F32(size))).floor().to_int_clamped(-farthest_cell, farthest_cell - 2)
  claim cell == -farthest_cell or cell * size <= exact by { cases edge >= 0.0 }
}

proof fn cell_above(edge: F32, exact: Int, extent: Extent, size: grid.CellSize) {
  require is_inside(edge, extent),
    -2 * space.limit <= exact <= 2 * space.limit,
    -extent <= exact <= extent
  require F64(edge) - F64(exact) >= F64(extent) * 1e-6

  spec next = (edge * (1.0 / F32(size))).ceil().to_int_clamped(3 - farthest_cell, farthest_cell + 1)
  claim next == farthest_cell + 1 or exact < next * size by { cases edge >= 0.0 }
}
