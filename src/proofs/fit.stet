part of fit

// Four knots before `next` and four from it on, or else the first eight, the last eight, or all.
spec fn knots_around(knots: [Knot], next: Int) -> [Knot] {
  if knots.size < 8 {
    knots
  } else if next < 4 {
    knots[..8]
  } else if next + 4 > knots.size {
    knots[knots.size - 8..]
  } else {
    knots[next - 4..next + 4]
  }
}

spec fn on_axis(point: Point, axis: Int) -> Int {
  if axis == 0 { point.x } else if axis == 1 { point.y } else { point.z }
}

// The product of `time - knot.time` for the first `count` knots, apart from one.
spec fn product_of(knots: [Knot], left_out: Int, time: Int, count: Int) -> Int {
  if not 0 < count <= knots.size { return 1 }

  earlier = product_of(knots, left_out, time, count - 1)
  if count - 1 == left_out { earlier } else { earlier * (time - knots[count - 1].time) }
}

// In Lagrange's form, a knot's term is its coordinate, times its product at the time, over its
// product at its own time. The first `count` terms add up to `numerator_of` over `denominator_of`.
spec fn numerator_of(knots: [Knot], axis: Int, time: Int, count: Int) -> Int {
  if not 0 < count <= knots.size { return 0 }

  at = count - 1
  numerator_of(knots, axis, time, at) * product_of(knots, at, knots[at].time, knots.size)
    + product_of(knots, at, time, knots.size) * denominator_of(knots, at)
      * on_axis(knots[at].position, axis)
}

spec fn denominator_of(knots: [Knot], count: Int) -> Int {
  if not 0 < count <= knots.size { return 1 }

  at = count - 1
  denominator_of(knots, at) * product_of(knots, at, knots[at].time, knots.size)
}

// No whole number is nearer to the fraction, and a half goes away from zero.
spec fn rounds_to(numerator: Int, denominator: Int, nearest: Int) -> Bool {
  error = 2 * (nearest * denominator - numerator).abs()
  error < denominator.abs()
    or (error == denominator.abs() and (nearest * denominator).abs() > numerator.abs())
}

spec fn rounds_too_far(numerator: Int, denominator: Int) -> Bool {
  2 * numerator.abs() >= (2 * space.limit - 1) * denominator.abs()
}

spec fn is_fit(knots: [Knot], time: Time, point: Point) -> Bool {
  every axis in 0..3 {
    rounds_to(
      numerator_of(knots, axis, time, knots.size),
      denominator_of(knots, knots.size),
      on_axis(point, axis),
    )
  }
}

spec fn is_too_large(knots: [Knot], time: Time) -> Bool {
  any axis in 0..3 {
    rounds_too_far(numerator_of(knots, axis, time, knots.size), denominator_of(knots, knots.size))
  }
}

// The polynomial goes through every one of its knots, so the formula has no slip in it.
pub proof fn goes_through(knots: [Knot], axis: Int, at: Int, count: Int) {
  require 0 <= at < knots.size, 0 <= count <= knots.size
  claim numerator_of(knots, axis, knots[at].time, count)
    == if at < count {
      on_axis(knots[at].position, axis) * denominator_of(knots, count)
    } else {
      0
    }

  if count > 0 {
    goes_through(knots, axis, at, count - 1)
    if at != count - 1 { is_zero_at_others(knots, count - 1, at, knots.size) }
  }
}

proof fn is_zero_at_others(knots: [Knot], left_out: Int, at: Int, count: Int) {
  require 0 <= at < count <= knots.size, at != left_out
  claim product_of(knots, left_out, knots[at].time, count) == 0

  if at < count - 1 { is_zero_at_others(knots, left_out, at, count - 1) }
}
