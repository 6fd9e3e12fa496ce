// Two tame sketches meet the sieve's limits if their segments come within the distance.
part of sketch

spec fn is_rough(spot: [F32; 3], point: Point) -> Bool {
  is_near(spot[0], point.x) and is_near(spot[1], point.y) and is_near(spot[2], point.z)
}

spec fn Chord.stands_for(self, segment: Segment) -> Bool {
  is_rough(@from, segment.from) and is_rough(@to, segment.to)
}

// The field is the low 16 bits of a number of units that's within 2.5 of the coordinate.
spec fn is_in_units(field: i16, coordinate: Int, unit: Int) -> Bool {
  any units: Int {
    i16.wrap(units) == field and -5 * unit <= 2 * (units * unit - coordinate) <= 5 * unit
  }
}

spec fn has_point(sketch: Sketch, field: Int, point: Point, unit: Int) -> Bool {
  require 0 <= field <= end_field

  is_in_units(sketch[field], point.x, unit)
    and is_in_units(sketch[field + 1], point.y, unit)
    and is_in_units(sketch[field + 2], point.z, unit)
}

spec fn motion_of(segment: Segment) -> Vec { place_of(segment.to).minus(place_of(segment.from)) }

spec fn Scale.has_ends(self, sketch: Sketch, segment: Segment, longest: Int) -> Bool {
  has_point(sketch, 0, segment.from, @unit)
    and has_point(sketch, end_field, segment.to, @unit)
    and motion_of(segment).is_within(longest * @unit)
}

proof fn limits_are_met(
  scale: Scale,
  longest: Int,
  a: Segment,
  b: Segment,
  sketch_a: Sketch,
  sketch_b: Sketch,
  t: AnyInstant,
) {
  require scale.fits(longest), longest <= 20_000, geometry.meet_at(a, b, t, scale.distance)
  require scale.has_ends(sketch_a, a, longest), scale.has_ends(sketch_b, b, longest)
  claim scale.limits(longest).are_met(sketch_a, sketch_b)

  (unit, limits) = (scale.unit, scale.limits(longest))
  (start, end) = (place_of(b.from).minus(place_of(a.from)), place_of(b.to).minus(place_of(a.to)))
  geometry.triangle(motion_of(b), longest * unit, motion_of(a), longest * unit)
  geometry.ends_are_within(start, end, t, scale.distance, 2 * longest * unit)

  // So the offset at the start fits in 16 bits.
  geometry.in_box(start, scale.distance + 2 * longest * unit)

  // The same goes for the end.
  geometry.in_box(end, scale.distance + 2 * longest * unit)
  offset_is_accurate(sketch_a, sketch_b, 0, a.from, b.from, unit)
  offset_is_accurate(sketch_a, sketch_b, end_field, a.to, b.to, unit)

  rough_start = estimates.vec(estimates.offset(sketch_a, sketch_b, 0))
  rough_end = estimates.vec(estimates.offset(sketch_a, sketch_b, end_field))
  range_in_units(start, end, rough_start, rough_end, t, scale.distance, unit, limits.range)
  motion_in_units(start, end, rough_start, rough_end, 2 * longest, unit)
}

spec fn is_accurate(rough: Vec, exact: Vec, unit: Int) -> Bool {
  rough.times(unit).minus(exact).is_within(offset_error * unit)
}

proof fn offset_is_accurate(
  a: Sketch,
  b: Sketch,
  field: Int,
  point_a: Point,
  point_b: Point,
  unit: Int,
) {
  spec exact = place_of(point_b).minus(place_of(point_a))

  require 0 <= field <= end_field, unit > 0, exact.is_boxed(32_020 * unit)
  require has_point(a, field, point_a, unit), has_point(b, field, point_b, unit)

  claim is_accurate(estimates.vec(estimates.offset(a, b, field)), exact, unit)

  no_wrapping(a[field], b[field], point_a.x, point_b.x, unit)
  no_wrapping(a[field + 1], b[field + 1], point_a.y, point_b.y, unit)
  no_wrapping(a[field + 2], b[field + 2], point_a.z, point_b.z, unit)
  geometry.box_is_within(
    estimates.vec(estimates.offset(a, b, field)).times(unit).minus(exact),
    unit,
  )
}

proof fn no_wrapping(a: i16, b: i16, exact_a: Int, exact_b: Int, unit: Int) {
  require unit > 0, is_in_units(a, exact_a, unit), is_in_units(b, exact_b, unit)
  require -32_020 * unit <= exact_b - exact_a <= 32_020 * unit
  claim -5 * unit <= (b -% a) * unit - (exact_b - exact_a) <= 5 * unit

  prove every units_a: Int {
    every units_b: Int {
      if i16.wrap(units_a) == a
          and i16.wrap(units_b) == b
          and -32_025 * unit <= units_b * unit - units_a * unit <= 32_025 * unit {
        b -% a == units_b - units_a
      }
    }
  }
}

proof fn range_in_units(
  start: Vec,
  end: Vec,
  rough_start: Vec,
  rough_end: Vec,
  t: AnyInstant,
  distance: Int,
  unit: Int,
  range: Int,
) {
  require unit > 0, is_accurate(rough_start, start, unit), is_accurate(rough_end, end, unit)
  require is_near_at(start, end, t, distance), distance + offset_error * unit <= range * unit
  claim is_near_at(rough_start, rough_end, t, range)

  (start_error, end_error) =
    (rough_start.times(unit).minus(start), rough_end.times(unit).minus(end))
  geometry.mix_is_within(start_error, end_error, t, offset_error * unit)
  geometry.triangle(
    mix(start, end, t),
    distance * t.whole,
    mix(start_error, end_error, t),
    offset_error * unit * t.whole,
  )
  near = mix(rough_start, rough_end, t)
  prove near.times(unit) == mix(start, end, t).plus(mix(start_error, end_error, t))
  geometry.widened(
    near.times(unit),
    (distance + offset_error * unit) * t.whole,
    range * t.whole * unit,
  )
  geometry.scaled(near, range * t.whole, unit)
}

proof fn motion_in_units(
  start: Vec,
  end: Vec,
  rough_start: Vec,
  rough_end: Vec,
  length: Int,
  unit: Int,
) {
  require unit > 0, is_accurate(rough_start, start, unit), is_accurate(rough_end, end, unit)
  require end.minus(start).is_within(length * unit)
  claim rough_end.minus(rough_start).is_within(length + 2 * offset_error)

  (start_error, end_error) =
    (rough_start.times(unit).minus(start), rough_end.times(unit).minus(end))

  // Both ends' errors add to the motion.
  geometry.triangle(end_error, offset_error * unit, start_error, offset_error * unit)
  geometry.triangle(
    end.minus(start),
    length * unit,
    end_error.minus(start_error),
    2 * offset_error * unit,
  )
  geometry.scaled(rough_end.minus(rough_start), length + 2 * offset_error, unit)
}

// The rest is about the floats.

proof fn spot_is_bounded(spot: [F32; 3], point: Point) {
  require is_rough(spot, point)
  claim spot[0].abs() <= 2e16, spot[1].abs() <= 2e16, spot[2].abs() <= 2e16
  claim 0.0 <= radius_square(spot) <= 1e34
}

proof fn within_radius(spot: [F32; 3], outer_square: F32, unit: Unit) {
  require spot[0].abs() <= 2e16, spot[1].abs() <= 2e16, spot[2].abs() <= 2e16
  require radius_square(spot) <= outer_square <= 1e34,
    outer_square.sqrt() <= most_units_out * F32(unit)
  claim F64(spot[0]).abs() <= F64(unit) * 4_000_010.0
  claim F64(spot[1]).abs() <= F64(unit) * 4_000_010.0
  claim F64(spot[2]).abs() <= F64(unit) * 4_000_010.0

  rounding.under_root(spot[0], outer_square)
  rounding.under_root(spot[1], outer_square)
  rounding.under_root(spot[2], outer_square)
}

proof fn units_are_accurate(scale: Scale, rough: F32, exact: Coordinate) {
  require is_near(rough, exact),
    rough.abs() <= 2e16,
    F64(rough).abs() <= F64(scale.unit) * 4_000_010.0
  claim is_in_units(scale.units(rough), exact, scale.unit)
  claim -4_000_100 * scale.unit <= exact <= 4_000_100 * scale.unit

  prove -4_000_100 * scale.unit <= exact <= 4_000_100 * scale.unit

  units = (rough * scale.per_unit()).to_int_clamped(-(1 << 24), 1 << 24)
  if exact > 0 {
    units_of_positive(rough, exact, scale.unit)
  } else if exact < 0 {
    units_of_negative(rough, exact, scale.unit)
  }

  these_units(units, exact, scale.unit)
}

proof fn these_units(units: Int, exact: Int, unit: Int) {
  require -(1 << 24) <= units <= 1 << 24, -5 * unit <= 2 * (units * unit - exact) <= 5 * unit
  claim is_in_units(i16.wrap(units), exact, unit)
}

proof fn units_of_positive(rough: F32, exact: Coordinate, unit: Int) {
  require exact >= 1,
    0.5 <= rough <= 2e16,
    F64(exact) * 0.99999987 <= F64(rough) <= F64(exact) * 1.00000013
  require 1 <= unit <= 8_000_000_000_000, exact <= 4_000_100 * unit

  spec units = (rough * (1.0 / F32(unit))).to_int_clamped(-(1 << 24), 1 << 24)
  claim -5 * unit <= 2 * (units * unit - exact) <= 5 * unit
}

proof fn units_of_negative(rough: F32, exact: Coordinate, unit: Int) {
  require exact <= -1,
    -2e16 <= rough <= -0.5,
    F64(exact) * 1.00000013 <= F64(rough) <= F64(exact) * 0.99999987
  require 1 <= unit <= 8_000_000_000_000, exact >= -4_000_100 * unit

  spec units = (rough * (1.0 / F32(unit))).to_int_clamped(-(1 << 24), 1 << 24)
  claim -5 * unit <= 2 * (units * unit - exact) <= 5 * unit
}

// The floats' difference may be short by a unit or so at each end.
proof fn shortened(
  from: F32,
  to: F32,
  exact_from: Coordinate,
  exact_to: Coordinate,
  unit: Int,
  part: Int,
) {
  require is_near(from, exact_from), is_near(to, exact_to), from.abs() <= 2e16, to.abs() <= 2e16
  require 1 <= unit <= 8_000_000_000_000
  require -4_000_100 * unit <= exact_from <= 4_000_100 * unit,
    -4_000_100 * unit <= exact_to <= 4_000_100 * unit
  require part == max((exact_to - exact_from).abs() - 2 * unit, 0)
  claim 0 <= part <= 2 * space.limit and (to - from).abs() <= 4e16
  claim squared(part) <= F64(to - from) * F64(to - from) * 1.00000001 + 1e-9

  if part > 0 {
    (from_size, to_size) = (max(exact_from.abs(), 1), max(exact_to.abs(), 1))
    difference_is_accurate(from, to, exact_from, exact_to, from_size, to_size)
    prove F64(part) <= F64(to - from).abs() by {
      still_longer(to - from, exact_to - exact_from, from_size + to_size, unit, part)
    }
  }

  square_order(F64(part), to - from)
}

proof fn still_longer(rough: F32, exact: Int, size: Int, unit: Unit, part: Int) {
  require is_off_by_a_part_of(rough, exact, size), size <= 8_000_200 * unit
  require 1 <= part <= 2 * space.limit, part == exact - 2 * unit or part == -exact - 2 * unit
  claim F64(part) <= F64(rough).abs()
}

// A coordinate's size, or a little more.
type Bound = Int where 1 <= it <= space.limit

spec fn is_off_by_a_part_of(rough: F32, exact: Int, size: Int) -> Bool {
  1 <= size <= 2 * space.limit
    and -size <= exact <= size
    and -2 * space.limit <= exact <= 2 * space.limit
    and rough.abs() <= 4e16
    and (F64(rough) - F64(exact)).abs() <= F64(size) * 2e-7
}

proof fn difference_is_accurate(
  from: F32,
  to: F32,
  exact_from: Coordinate,
  exact_to: Coordinate,
  from_size: Bound,
  to_size: Bound,
) {
  require is_near(from, exact_from), is_near(to, exact_to), from.abs() <= 2e16, to.abs() <= 2e16
  require -from_size <= exact_from <= from_size, -to_size <= exact_to <= to_size
  claim is_off_by_a_part_of(to - from, exact_to - exact_from, from_size + to_size)

  sized_difference(from, to, exact_from, exact_to, from_size, to_size)
}

proof fn sized_difference(
  from: F32,
  to: F32,
  exact_from: Coordinate,
  exact_to: Coordinate,
  from_size: Bound,
  to_size: Bound,
) {
  require from.abs() <= 2e16,
    to.abs() <= 2e16,
    -from_size <= exact_from <= from_size,
    -to_size <= exact_to <= to_size
  require (F64(from) - F64(exact_from)).abs() <= F64(from_size) * 1.26e-7
  require (F64(to) - F64(exact_to)).abs() <= F64(to_size) * 1.26e-7
  claim (F64(to - from) - F64(exact_to - exact_from)).abs() <= F64(from_size + to_size) * 2e-7 by {
    cases to - from >= 0.0
  }
}

proof fn square_order(a: F64, b: F32) {
  require 0.0 <= a <= 1e17, b.abs() <= 4e16, a <= F64(b).abs()
  claim a * a <= F64(b) * F64(b) * 1.00000001 + 1e-9
}

proof fn length_is_bounded(scale: Scale, length_square: F32) {
  require 0.0 <= length_square <= F32(scale.tame_length) * F32(scale.tame_length)

  spec longest = scale.length_in_units(length_square)
  claim scale.fits(longest) and longest >= 6 and length_square <= 1e35
  claim F64(length_square) * 1.000001 + 0.001 <= squared((longest - 4) * scale.unit)

  root = length_square.sqrt()
  root_in_units(root, scale.tame_length, scale.unit)
}

proof fn root_in_units(root: F32, most: Length, unit: Int) {
  require 0.0 <= root <= 2e17, F64(root) <= F64(most) * 1.000001 + 1e-6
  require 1 <= unit <= 8_000_000_000_000, most <= 16_000 * unit

  spec units = (root * (1.0 / F32(unit))).to_int_clamped(0, 1 << 24)
  claim units <= 16_002 and units * unit <= most + unit
  claim F64(root) * 1.00001 + 0.5 <= F64((units + 2) * unit)
}

// `longest_square` is that of the step's longest tame chord.
proof fn ends_are_drawn(
  scale: Scale,
  chord: Chord,
  segment: Segment,
  sketch: Sketch,
  longest_square: F32,
) {
  require chord.stands_for(segment), scale.is_tame(chord)
  require chord.length_square() <= longest_square <= F32(scale.tame_length) * F32(scale.tame_length)
  require every axis in 0..3 {
    sketch[axis] == scale.units(chord.from[axis])
      and sketch[end_field + axis] == scale.units(chord.to[axis])
  }

  claim scale.has_ends(sketch, segment, scale.length_in_units(longest_square))

  (unit, longest) = (scale.unit, scale.length_in_units(longest_square))
  spot_is_bounded(chord.from, segment.from)
  spot_is_bounded(chord.to, segment.to)
  point_is_drawn(scale, chord.from, segment.from, sketch, 0, chord.outer_square())
  point_is_drawn(scale, chord.to, segment.to, sketch, end_field, chord.outer_square())

  motion = motion_of(segment)
  short = Vec {
    x: max(motion.x.abs() - 2 * unit, 0),
    y: max(motion.y.abs() - 2 * unit, 0),
    z: max(motion.z.abs() - 2 * unit, 0),
  }

  shortened(chord.from[0], chord.to[0], segment.from.x, segment.to.x, unit, short.x)
  shortened(chord.from[1], chord.to[1], segment.from.y, segment.to.y, unit, short.y)
  shortened(chord.from[2], chord.to[2], segment.from.z, segment.to.z, unit, short.z)
  (x, y, z) =
    (chord.to[0] - chord.from[0], chord.to[1] - chord.from[1], chord.to[2] - chord.from[2])
  rounding.square_is_accurate(x, y, z)
  length_is_bounded(scale, longest_square)
  short_is_within(short, x, y, z, longest_square, (longest - 4) * unit)
  lengthened(short, motion, longest, unit)
}

proof fn point_is_drawn(
  scale: Scale,
  spot: [F32; 3],
  point: Point,
  sketch: Sketch,
  field: Int,
  outer_square: F32,
) {
  require is_rough(spot, point), 0 <= field <= end_field
  require radius_square(spot) <= outer_square <= 1e34,
    outer_square.sqrt() <= most_units_out * F32(scale.unit)
  require every axis in 0..3 { sketch[field + axis] == scale.units(spot[axis]) }
  claim has_point(sketch, field, point, scale.unit),
    place_of(point).is_boxed(4_000_100 * scale.unit)

  spot_is_bounded(spot, point)
  within_radius(spot, outer_square, scale.unit)
  units_are_accurate(scale, spot[0], point.x)
  units_are_accurate(scale, spot[1], point.y)
  units_are_accurate(scale, spot[2], point.z)
}

proof fn short_is_within(short: Vec, x: F32, y: F32, z: F32, longest_square: F32, length: Int) {
  require short.is_boxed(2 * space.limit),
    x.abs() <= 4e16,
    y.abs() <= 4e16,
    z.abs() <= 4e16,
    1 <= length <= rounding.most
  require squared(short.x) <= F64(x) * F64(x) * 1.00000001 + 1e-9
  require squared(short.y) <= F64(y) * F64(y) * 1.00000001 + 1e-9
  require squared(short.z) <= F64(z) * F64(z) * 1.00000001 + 1e-9
  require square(x, y, z) <= longest_square <= 1e35,
    F64(longest_square) * 1.000001 + 0.001 <= squared(length)
  claim short.is_within(length)

  rounding.from_floats(short, length)
}

proof fn lengthened(short: Vec, motion: Vec, longest: Int, unit: Int) {
  require unit > 0, short.is_within((longest - 4) * unit)
  require motion.x.abs() <= short.x + 2 * unit,
    motion.y.abs() <= short.y + 2 * unit,
    motion.z.abs() <= short.z + 2 * unit
  claim motion.is_within(longest * unit)

  error = Vec { x: 2 * unit, y: 2 * unit, z: 2 * unit }
  geometry.triangle(short, (longest - 4) * unit, error, 4 * unit)
  geometry.product_is_bounded(motion.x, short.x + 2 * unit, motion.x, short.x + 2 * unit)
  geometry.product_is_bounded(motion.y, short.y + 2 * unit, motion.y, short.y + 2 * unit)
  geometry.product_is_bounded(motion.z, short.z + 2 * unit, motion.z, short.z + 2 * unit)
}
