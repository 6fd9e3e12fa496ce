part of estimates

spec fn side(offset: Offset, u: Int, v: Int) -> Vec {
  require 0 <= u < 3, 0 <= v < 3

  Vec { x: offset[u], y: offset[v], z: 0 }
}

// Two objects that are close look close from every side.
proof fn seen_from_a_side(
  start: Offset,
  end: Offset,
  u: Int,
  v: Int,
  t: AnyInstant,
  limits: Limits,
) {
  require 0 <= u < 3, 0 <= v < 3, u != v
  require is_near_at(vec(start), vec(end), t, limits.range),
    vec(end).minus(vec(start)).is_within(limits.motion)
  claim is_near_at(side(start, u, v), side(end, u, v), t, limits.range)
  claim side(end, u, v).minus(side(start, u, v)).is_within(limits.motion)
}

// Let A and B be the offsets. If the line between them comes within r of zero, then neither their
// cross product nor their dot product is over r (r + |B - A|).
proof fn products_are_bounded(a: Vec, b: Vec, t: AnyInstant, range: Int, motion: Int) {
  require a.z == 0, b.z == 0, is_near_at(a, b, t, range), b.minus(a).is_within(motion)
  claim (a.x * b.y - a.y * b.x).abs() <= range * (range + motion)
  claim a.x * b.x + a.y * b.y <= range * (range + motion)

  (near, along, whole) = (mix(a, b, t), b.minus(a), t.whole)
  across = Vec { x: along.y, y: -along.x, z: 0 }
  geometry.dot_is_bounded(near, range * whole, across, motion)
  prove near.dot(across) == (a.x * b.y - a.y * b.x) * whole

  // The dot product is the nearest point's square, plus a part of this, less what the line sags.
  geometry.dot_is_bounded(near, range * whole, along, motion)
  geometry.product_is_bounded(whole - 2 * t.elapsed, whole, near.dot(along), range * whole * motion)
  geometry.square_is_positive(along)
  sag = t.elapsed * (whole - t.elapsed) * along.dot(along)
  prove a.dot(b) * (whole * whole)
    == near.dot(near) + (whole - 2 * t.elapsed) * near.dot(along) - sag
  prove a.dot(b) * (whole * whole) <= range * (range + motion) * (whole * whole)
}

// The floats are compared with whole numbers of these parts.
const parts = 1 << 24

spec fn in_parts(moment: F32) -> Int { (F64(moment) * 16_777_216.0).to_int_clamped(0, parts) }

proof fn offset_is_accurate(start: i16, end: i16, moment: F32, bound: Int) {
  require 0.0 <= moment <= 1.0
  require bound == (start * parts - (Int(start) - end) * in_parts(moment)).abs() + 700_000
  claim offset_at(start, end, moment).abs() <= 1e6
  claim F64(offset_at(start, end, moment)).abs() * 16_777_216.0 <= F64(bound)

  exact = start * parts - (Int(start) - end) * in_parts(moment)
  prove exact.abs() <= 100_000 * parts
  prove (F64(offset_at(start, end, moment)) * 16_777_216.0 - F64(exact)).abs() <= 600_000.0
}

// The float is off by at most this share of `size`.
spec fn is_off_by(rough: F32, exact: Int, size: Int, share: F64) -> Bool {
  1 <= size <= 200_000
    and -100_000 * size <= exact <= 100_000 * size
    and rough.abs() <= 1e11
    and (F64(rough) - F64(exact)).abs() <= F64(size) * share
}

proof fn term_is_accurate(start: i16, end: i16, size: Int) {
  spec motion = Int(start) - end

  require 1 <= size <= 200_000, motion.abs() <= size

  claim is_off_by(closing_along(start, end), start * motion, size, 0.01)
  claim (start * motion).abs() <= 32_768 * motion.abs()
  claim motion.abs() <= motion * motion <= 65_535 * motion.abs()

  product_is_accurate(start, motion)
  relative_error(closing_along(start, end), start * motion, size)
}

proof fn product_is_accurate(a: i16, b: Int) {
  require -65_535 <= b <= 65_535
  claim (F64(F32(a) * F32(b)) - F64(a * b)).abs() <= F64(a * b).abs() * 3e-7 + 1e-9
  claim (F32(a) * F32(b)).abs() <= 1e11
}

proof fn relative_error(rough: F32, exact: Int, size: Int) {
  require 1 <= size <= 200_000, -32_768 * size <= exact <= 32_768 * size, rough.abs() <= 1e11
  require -10_000_000_000 <= exact <= 10_000_000_000
  require (F64(rough) - F64(exact)).abs() <= F64(exact).abs() * 3e-7 + 1e-9
  claim is_off_by(rough, exact, size, 0.01)
}

proof fn sum_is_accurate(x: F32, y: F32, z: F32, exact: Vec, size: Int) {
  require is_off_by(x, exact.x, size, 0.01),
    is_off_by(y, exact.y, size, 0.01),
    is_off_by(z, exact.z, size, 0.01)
  require exact.is_boxed(10_000_000_000), exact.is_boxed(32_768 * size)
  claim is_off_by(x + y + z, exact.x + exact.y + exact.z, size, 0.06)

  prove is_off_by(x + y, exact.x + exact.y, size, 0.035) by { cases x + y >= 0.0 }

  last_term(x + y, z, exact.x + exact.y, exact.z, size)
}

proof fn last_term(x: F32, y: F32, a: Int, b: Int, size: Int) {
  require is_off_by(x, a, size, 0.035), is_off_by(y, b, size, 0.01)
  require -100_000 * size <= a + b <= 100_000 * size
  require -100_000_000_000 <= a <= 100_000_000_000, -100_000_000_000 <= b <= 100_000_000_000
  claim is_off_by(x + y, a + b, size, 0.06) by { cases x + y >= 0.0 }
}

proof fn square_is_accurate(motion: Vec) {
  require motion.is_boxed(65_535), motion.dot(motion) >= 1
  claim (F64(square(F32(motion.x), F32(motion.y), F32(motion.z))) - F64(motion.dot(motion))).abs()
    <= F64(motion.dot(motion)) * 5e-7
}

// The slope of the squared distance is nearly flat at the moment that's found, unless that's an
// end.
proof fn moment_is_accurate(start: Offset, end: Offset) {
  spec motion = vec(start).minus(vec(end))
  spec moment = in_parts(closest_moment(start, end))
  spec slope = motion.dot(motion) * moment - vec(start).dot(motion) * parts
  claim moment == 0 or slope <= spread(motion) * (parts / 4)
  claim moment == parts or slope >= -spread(motion) * (parts / 4)

  if spread(motion) > 0 {
    term_is_accurate(start[0], end[0], spread(motion))
    term_is_accurate(start[1], end[1], spread(motion))
    term_is_accurate(start[2], end[2], spread(motion))
    sum_is_accurate(
      closing_along(start[0], end[0]),
      closing_along(start[1], end[1]),
      closing_along(start[2], end[2]),
      Vec { x: start[0] * motion.x, y: start[1] * motion.y, z: start[2] * motion.z },
      spread(motion),
    )
    square_is_accurate(motion)
    quotient_is_accurate(
      closing(start, end),
      speed_squared(start, end),
      vec(start).dot(motion),
      motion.dot(motion),
      spread(motion),
    )
  }
}

// `lag` is how far the moment is from the instant. What the slope gains over that, the curve takes
// back.
proof fn little_to_gain(motion: Vec, slope: Int, lag: Int, whole: Int) {
  require whole > 0, slope * lag <= spread(motion) * (parts / 4) * lag.abs()
  claim 2 * slope * lag * whole - motion.dot(motion) * lag * lag <= parts * parts * whole * whole

  little_along(motion.x.abs(), lag.abs(), parts / 4 * whole)
  little_along(motion.y.abs(), lag.abs(), parts / 4 * whole)
  little_along(motion.z.abs(), lag.abs(), parts / 4 * whole)
  prove slope * lag * whole <= spread(motion) * (parts / 4) * lag.abs() * whole
}

proof fn little_along(a: Int, b: Int, c: Int) { claim 2 * a * b * c - a * a * b * b <= c * c }

// So the offset at that moment is hardly longer than at any instant.
proof fn moment_is_near(start: Vec, end: Vec, moment: Int, t: AnyInstant, range: Int) {
  spec motion = start.minus(end)
  spec slope = motion.dot(motion) * moment - start.dot(motion) * parts

  require is_near_at(start, end, t, range), range >= 1, 0 <= moment <= parts
  require moment == 0 or slope <= spread(motion) * (parts / 4)
  require moment == parts or slope >= -spread(motion) * (parts / 4)

  claim start.times(parts).minus(motion.times(moment)).is_within(range * parts + parts / 2)

  (found, near) = (start.times(parts).minus(motion.times(moment)), mix(start, end, t))
  lag = moment * t.whole - t.elapsed * parts
  little_to_gain(motion, slope, lag, t.whole)
  prove found.dot(found) * t.whole * t.whole
    == near.dot(near) * parts * parts + 2 * slope * lag * t.whole - motion.dot(motion) * lag * lag
  prove found.dot(found) * (t.whole * t.whole)
    <= (range * range + 1) * parts * parts * (t.whole * t.whole)
}

proof fn square_is_within(x: F32, y: F32, z: F32, bound: Vec, limits: Limits) {
  require bound.is_boxed(33_000 * parts), bound.is_within(limits.range * parts + parts * 3 / 4)
  require F64(x).abs() * 16_777_216.0 <= F64(bound.x)
  require F64(y).abs() * 16_777_216.0 <= F64(bound.y)
  require F64(z).abs() * 16_777_216.0 <= F64(bound.z)
  require x.abs() <= 1e6, y.abs() <= 1e6, z.abs() <= 1e6
  claim square(x, y, z) <= limits.squared_miss()

  rounding.square_is_accurate(x, y, z)
  square_in_parts(x, bound.x)
  square_in_parts(y, bound.y)
  square_in_parts(z, bound.z)
}

proof fn square_in_parts(x: F32, bound: Int) {
  require x.abs() <= 1e6,
    -33_000 * parts <= bound <= 33_000 * parts,
    F64(x).abs() * 16_777_216.0 <= F64(bound)
  claim F64(x) * F64(x) <= rounding.squared(bound) * 3.552714e-15 + 1e-9
}

proof fn miss_is_within(start: Offset, end: Offset, t: AnyInstant, limits: Limits) {
  require is_near_at(vec(start), vec(end), t, limits.range)
  claim squared_miss(start, end) <= limits.squared_miss()

  moment = closest_moment(start, end)
  moment_is_accurate(start, end)
  moment_is_near(vec(start), vec(end), in_parts(moment), t, limits.range)
  found = vec(start).times(parts).minus(vec(start).minus(vec(end)).times(in_parts(moment)))
  (sizes, error) = (
    Vec { x: found.x.abs(), y: found.y.abs(), z: found.z.abs() },
    Vec { x: 700_000, y: 700_000, z: 700_000 },
  )
  geometry.triangle(sizes, limits.range * parts + parts / 2, error, parts / 4)
  geometry.in_box(sizes.plus(error), limits.range * parts + parts * 3 / 4)
  offset_is_accurate(start[0], end[0], moment, sizes.plus(error).x)
  offset_is_accurate(start[1], end[1], moment, sizes.plus(error).y)
  offset_is_accurate(start[2], end[2], moment, sizes.plus(error).z)
  square_is_within(
    offset_at(start[0], end[0], moment),
    offset_at(start[1], end[1], moment),
    offset_at(start[2], end[2], moment),
    sizes.plus(error),
    limits,
  )
}

spec fn spread(motion: Vec) -> Int { motion.x.abs() + motion.y.abs() + motion.z.abs() }

proof fn quotient_is_accurate(
  dividend: F32,
  divisor: F32,
  exact_dividend: Int,
  exact_divisor: Int,
  size: Int,
) {
  require 1 <= size <= 200_000,
    size <= exact_divisor <= 65_535 * size,
    exact_dividend.abs() <= 32_768 * size
  require (F64(dividend) - F64(exact_dividend)).abs() <= F64(size) * 0.06
  require (F64(divisor) - F64(exact_divisor)).abs() <= F64(exact_divisor) * 5e-7

  spec moment = in_parts(moment_of(dividend, divisor))
  spec slope = exact_divisor * moment - exact_dividend * parts
  claim moment == 0 or slope <= size * (parts / 4)
  claim moment == parts or slope >= -size * (parts / 4)
}
