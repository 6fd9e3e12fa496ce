// If two segments come within the distance, neither one's lowest level is above the other's
// highest.
part of sketch

proof fn levels_overlap(
  scale: Scale,
  a: Segment,
  b: Segment,
  chord_a: Chord,
  chord_b: Chord,
  t: AnyInstant,
) {
  require chord_a.stands_for(a), chord_b.stands_for(b), geometry.meet_at(a, b, t, scale.distance)
  claim scale.lowest_level(chord_b) <= scale.highest_level(chord_a)

  // When they meet, `a` is within `outer` of the origin, and so `b` is within `radius`.
  ends_are_inside(chord_a, a)
  outer = chord_a.whole_radius()
  radius = outer + scale.distance
  (at_a, at_b) =
    (mix(place_of(a.from), place_of(a.to), t), mix(place_of(b.from), place_of(b.to), t))
  apart = mix(place_of(b.from).minus(place_of(a.from)), place_of(b.to).minus(place_of(a.to)), t)
  geometry.mix_is_within(place_of(a.from), place_of(a.to), t, outer)
  geometry.triangle(at_a, outer * t.whole, apart, scale.distance * t.whole)
  inner_is_below(chord_b, b, t, radius)
  widened_is_above(chord_a.outer_square().sqrt(), outer, scale.distance)
  levels_keep_order(
    scale,
    larger(chord_b.inner_square(), 0.0).sqrt(),
    widened_radius(chord_a.outer_square().sqrt(), scale.distance),
  )
}

proof fn levels_keep_order(scale: Scale, low: F32, high: F32) {
  require 0.0 <= low <= high, high <= 1e18
  claim scale.level(low) <= scale.level(high)
}

// The greater of the ends' distances from the origin, rounded up.
spec fn Chord.whole_radius(self) -> Int { whole_above(@outer_square().sqrt()) }

spec fn whole_above(radius: F32) -> Int { (F64(radius) * 1.0000006).to_int_clamped(0, 1 << 56) + 1 }

spec fn is_just_above(whole: Int, radius: F32) -> Bool {
  0.0 <= radius <= 5e16
    and 1 <= whole <= 6 * space.limit
    and F64(radius) * 1.0000005 <= F64(whole) <= F64(radius) * 1.0000007 + 1.001
}

proof fn ends_are_inside(chord: Chord, segment: Segment) {
  require chord.stands_for(segment)
  claim is_just_above(chord.whole_radius(), chord.outer_square().sqrt())
  claim place_of(segment.from).is_within(chord.whole_radius()),
    place_of(segment.to).is_within(chord.whole_radius())

  radius_is_accurate(chord.from, segment.from)
  radius_is_accurate(chord.to, segment.to)
  root_is_rounded_up(chord.outer_square())
  inside(
    place_of(segment.from),
    radius_square(chord.from),
    chord.outer_square(),
    chord.whole_radius(),
  )

  // The same goes for the other end.
  inside(place_of(segment.to), radius_square(chord.to), chord.outer_square(), chord.whole_radius())
}

proof fn root_is_rounded_up(outer: F32) {
  require 0.0 <= outer <= 2e33
  claim is_just_above(whole_above(outer.sqrt()), outer.sqrt())
}

proof fn inside(point: Vec, own: F32, outer: F32, radius: Int) {
  require point.is_boxed(space.limit), 0.0 <= outer <= 2e33, is_just_above(radius, outer.sqrt())
  require 0.0 <= own <= outer, norm(point) <= F64(own) * 1.0000005 + 1e-8
  claim point.is_within(radius)

  rounding.from_floats(point, radius)
}

proof fn radius_is_accurate(spot: [F32; 3], point: Point) {
  require is_rough(spot, point)
  claim 0.0 <= radius_square(spot) <= 2e33
  claim norm(place_of(point)) <= F64(radius_square(spot)) * 1.0000005 + 1e-8
  claim F64(radius_square(spot)) <= norm(place_of(point)) * 1.0000005 + 1e-8

  spot_is_bounded(spot, point)
  square_is_near(spot[0], point.x)
  square_is_near(spot[1], point.y)
  square_is_near(spot[2], point.z)
}

spec fn is_near_square(rough: F64, exact: F64) -> Bool {
  0.0 <= rough <= 5e32
    and 0.0 <= exact <= 5e32
    and rough <= exact * 1.00000027 + 1.1e-9
    and exact <= rough * 1.00000027 + 1.1e-9
}

proof fn square_is_near(rough: F32, exact: Coordinate) {
  require is_near(rough, exact), rough.abs() <= 2e16
  claim is_near_square(F64(rough) * F64(rough), squared(exact))

  prove (F64(rough) * F64(rough) - squared(exact)).abs() <= squared(exact) * 2.6e-7 + 1e-9

  both_ways(F64(rough) * F64(rough), squared(exact))
}

proof fn both_ways(rough: F64, exact: F64) {
  require 0.0 <= rough <= 5e32, 0.0 <= exact <= 5e32, (rough - exact).abs() <= exact * 2.6e-7 + 1e-9
  claim is_near_square(rough, exact)
}

proof fn widened_is_above(radius: F32, whole: Int, distance: Distance) {
  require is_just_above(whole, radius)
  claim F32(whole + distance + 1) <= widened_radius(radius, distance) <= 1e18
}

proof fn inner_is_below(chord: Chord, segment: Segment, t: AnyInstant, radius: Length) {
  require chord.stands_for(segment), radius >= 1
  require is_near_at(place_of(segment.from), place_of(segment.to), t, radius)
  claim 0.0 <= larger(chord.inner_square(), 0.0).sqrt() <= F32(radius + 1)

  (from, to, motion) = (place_of(segment.from), place_of(segment.to), motion_of(segment))
  geometry.sag(from, to, t, radius)
  if from.dot(from) <= to.dot(to) {
    sag_in_floats(from, radius, motion)
  } else {
    sag_in_floats(to, radius, motion)
  }

  radius_is_accurate(chord.from, segment.from)
  radius_is_accurate(chord.to, segment.to)
  length_is_accurate(chord, segment)
  allowance_is_enough(
    radius_square(chord.from),
    radius_square(chord.to),
    chord.length_square(),
    norm(from),
    norm(to),
    norm(motion),
    squared(radius),
  )
  root_is_below(larger(chord.inner_square(), 0.0), radius)
}

proof fn sag_in_floats(end: Vec, radius: Length, motion: Vec) {
  require end.is_boxed(space.limit), motion.is_boxed(2 * space.limit), radius >= 1
  require 4 * end.dot(end) <= 4 * radius * radius + motion.dot(motion)
  claim norm(end) <= (squared(radius) + 0.25 * norm(motion)) * 1.00000001
  claim 0.999 <= squared(radius) <= 2e34

  rounding.to_floats(end.times(2), 2 * radius, motion)
}

proof fn length_is_accurate(chord: Chord, segment: Segment) {
  require chord.stands_for(segment)

  spec ends = norm(place_of(segment.from)) + norm(place_of(segment.to))
  claim 0.0 <= chord.length_square() <= 1e34
  claim norm(motion_of(segment)) <= F64(chord.length_square()) * 1.00000021 + ends * 8.5e-7 + 1e-4

  spot_is_bounded(chord.from, segment.from)
  spot_is_bounded(chord.to, segment.to)
  side_is_accurate(chord.from[0], chord.to[0], segment.from.x, segment.to.x)
  side_is_accurate(chord.from[1], chord.to[1], segment.from.y, segment.to.y)
  side_is_accurate(chord.from[2], chord.to[2], segment.from.z, segment.to.z)
  rounding.square_is_accurate(
    chord.to[0] - chord.from[0],
    chord.to[1] - chord.from[1],
    chord.to[2] - chord.from[2],
  )
}

proof fn side_is_accurate(from: F32, to: F32, exact_from: Coordinate, exact_to: Coordinate) {
  require is_near(from, exact_from), is_near(to, exact_to), from.abs() <= 2e16, to.abs() <= 2e16
  claim (to - from).abs() <= 4e16
  claim squared(exact_to - exact_from)
    <= F64(to - from) * F64(to - from) * 1.000000001
      + (squared(exact_from) + squared(exact_to)) * 8.4e-7
      + 1e-5

  (from_size, to_size) = (max(exact_from.abs(), 1), max(exact_to.abs(), 1))
  difference_is_accurate(from, to, exact_from, exact_to, from_size, to_size)
  square_is_off(to - from, exact_to - exact_from, from_size + to_size)
  square_of_sum(from_size, to_size)
  square_of_size(exact_from, from_size)
  square_of_size(exact_to, to_size)
  side_in_all(
    squared(exact_to - exact_from),
    F64(to - from) * F64(to - from),
    squared(from_size + to_size),
    [squared(from_size), squared(to_size)],
    [squared(exact_from), squared(exact_to)],
  )
}

proof fn side_in_all(exact: F64, rough: F64, size: F64, sizes: [F64; 2], ends: [F64; 2]) {
  require 0.0 <= exact <= 1e34, 0.0 <= rough <= 1e34, 0.0 <= size <= 1e34
  require 0.0 <= sizes[0] <= 1e34,
    0.0 <= sizes[1] <= 1e34,
    0.0 <= ends[0] <= 1e34,
    0.0 <= ends[1] <= 1e34
  require exact <= rough + size * 4.1e-7, size <= (sizes[0] + sizes[1]) * 2.002
  require sizes[0] <= ends[0] * 1.00001 + 1.001, sizes[1] <= ends[1] * 1.00001 + 1.001
  claim exact <= rough * 1.000000001 + (ends[0] + ends[1]) * 8.4e-7 + 1e-5
}

proof fn square_is_off(rough: F32, exact: Int, size: Int) {
  require is_off_by_a_part_of(rough, exact, size)
  claim squared(exact) <= F64(rough) * F64(rough) + squared(size) * 4.1e-7

  if exact > 0 {
    nearly_longer(F64(rough).abs(), F64(exact), F64(size))
  } else if exact < 0 {
    nearly_longer(F64(rough).abs(), -F64(exact), F64(size))
  }
}

proof fn nearly_longer(rough: F64, exact: F64, size: F64) {
  require 0.0 <= rough <= 1e17,
    0.0 <= exact <= 1e17,
    1.0 <= size <= 1e17,
    exact <= size * 1.0001,
    exact <= rough + size * 2.01e-7
  claim exact * exact <= rough * rough + size * size * 4.05e-7
}

proof fn square_of_sum(a: Bound, b: Bound) {
  claim squared(a + b) <= (squared(a) + squared(b)) * 2.002
}

proof fn square_of_size(exact: Coordinate, size: Bound) {
  require size == max(exact.abs(), 1)
  claim squared(size) <= squared(exact) * 1.00001 + 1.001

  if exact < 0 { prove size == -exact }
}

proof fn allowance_is_enough(
  start: F32,
  end: F32,
  length: F32,
  exact_start: F64,
  exact_end: F64,
  exact_length: F64,
  radius: F64,
) {
  require 0.0 <= start <= 2e33, 0.0 <= end <= 2e33, 0.0 <= length <= 1e34, 0.999 <= radius <= 2e34
  require 0.0 <= exact_start <= 2e33, 0.0 <= exact_end <= 2e33, 0.0 <= exact_length <= 1e34
  require F64(start) <= exact_start * 1.0000005 + 1e-8, exact_start <= F64(start) * 1.0000005 + 1e-8
  require F64(end) <= exact_end * 1.0000005 + 1e-8, exact_end <= F64(end) * 1.0000005 + 1e-8
  require exact_length <= F64(length) * 1.00000021 + (exact_start + exact_end) * 8.5e-7 + 1e-4
  require exact_start <= (radius + 0.25 * exact_length) * 1.00000001
    or exact_end <= (radius + 0.25 * exact_length) * 1.00000001

  spec inner = larger(smaller(start, end) - 0.25 * length - allowance * larger(start, end), 0.0)
  claim 0.0 <= inner <= 1e34 and F64(inner) <= radius * 0.9999997 + 0.001
}

proof fn root_is_below(inner: F32, radius: Length) {
  require 0.0 <= inner <= 1e34, radius >= 1, F64(inner) <= squared(radius) * 0.9999997 + 0.001
  claim 0.0 <= inner.sqrt() <= F32(radius + 1)
}
