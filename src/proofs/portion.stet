part of portion

// If the step's closest moment is before the portion, its start is the closest moment in it.
proof fn closest_at_first(
  a: Segment,
  b: Segment,
  portion: Portion,
  nearest: AnyInstant,
  square: Int,
) {
  require nearest.is_in_step(), is_closest_at(a, b, nearest.elapsed, nearest.whole, square)
  require portion.first <= portion.last
  require nearest.elapsed * portion.whole < portion.first * nearest.whole

  spec edge = AnyInstant { elapsed: portion.first, whole: portion.whole }
  claim portion.is_closest_at(a, b, squared(edge), separation_at(a, b, edge))

  compare_with_closest(a, b, nearest, square, edge)
  prove every t: AnyInstant {
    if portion.has(t) { is_no_farther(a, b, edge, t) }
  } by {
    is_convex(a, b, nearest, edge, t)
  }

  closest_at_edge(a, b, portion, edge)
}

// If it's after the portion, its end is.
proof fn closest_at_last(
  a: Segment,
  b: Segment,
  portion: Portion,
  nearest: AnyInstant,
  square: Int,
) {
  require nearest.is_in_step(), is_closest_at(a, b, nearest.elapsed, nearest.whole, square)
  require portion.first <= portion.last
  require nearest.elapsed * portion.whole > portion.last * nearest.whole

  spec edge = AnyInstant { elapsed: portion.last, whole: portion.whole }
  claim portion.is_closest_at(a, b, squared(edge), separation_at(a, b, edge))

  compare_with_closest(a, b, nearest, square, edge)
  prove every t: AnyInstant {
    if portion.has(t) {
      is_no_farther(a, b, edge, t) and not (is_before(t, edge) and is_no_farther(a, b, t, edge))
    }
  } by {
    is_convex(a, b, t, edge, nearest)
  }

  closest_at_edge(a, b, portion, edge)
}

// The same moment, as a fraction over the square of its `whole`.
spec fn squared(t: AnyInstant) -> AnyInstant {
  AnyInstant { elapsed: t.elapsed * t.whole, whole: t.whole * t.whole }
}

spec fn separation_at(a: Segment, b: Segment, t: AnyInstant) -> Int {
  separation(a, b, t.elapsed, t.whole)
}

spec fn is_before(t: AnyInstant, u: AnyInstant) -> Bool {
  t.elapsed * u.whole < u.elapsed * t.whole
}

// The objects are no farther apart at `t` than at `u`.
spec fn is_no_farther(a: Segment, b: Segment, t: AnyInstant, u: AnyInstant) -> Bool {
  opaque

  separation_at(a, b, t) * u.whole * u.whole <= separation_at(a, b, u) * t.whole * t.whole
}

proof fn compare_with_closest(
  a: Segment,
  b: Segment,
  nearest: AnyInstant,
  square: Int,
  t: AnyInstant,
) {
  require nearest.is_in_step(), t.is_in_step()
  require is_closest_at(a, b, nearest.elapsed, nearest.whole, square)
  claim is_no_farther(a, b, nearest, t)
  claim if is_before(t, nearest) { not is_no_farther(a, b, t, nearest) }

  (least, now) = (square * t.whole * t.whole, separation_at(a, b, t) * nearest.whole)
  prove least <= now and (not is_before(t, nearest) or least < now)
  prove separation_at(a, b, nearest) == square * nearest.whole
}

proof fn closest_at_edge(a: Segment, b: Segment, portion: Portion, edge: AnyInstant) {
  require portion.has(edge)
  require every t: AnyInstant {
    if portion.has(t) {
      is_no_farther(a, b, edge, t) and not (is_before(t, edge) and is_no_farther(a, b, t, edge))
    }
  }

  claim portion.is_closest_at(a, b, squared(edge), separation_at(a, b, edge))

  prove portion.has(squared(edge))

  in_larger_terms(a, b, edge.elapsed, edge.whole, edge.whole)
  prove every t: AnyInstant { is_before(t, squared(edge)) == is_before(t, edge) }
}

proof fn in_larger_terms(a: Segment, b: Segment, elapsed: Int, whole: Int, factor: Int) {
  claim separation(a, b, elapsed * factor, whole * factor)
    == separation(a, b, elapsed, whole) * factor * factor
}

proof fn keeps_sign(n: Int, factor: Int) {
  require factor > 0
  claim (n * factor > 0) == (n > 0) and (n * factor < 0) == (n < 0)
}

// Once the objects have stopped closing in, they never start again.
proof fn is_convex(a: Segment, b: Segment, t: AnyInstant, u: AnyInstant, v: AnyInstant) {
  require t.whole > 0, u.whole > 0, v.whole > 0, not is_before(u, t), not is_before(v, u)
  claim if is_before(t, u) and is_no_farther(a, b, t, u) { is_no_farther(a, b, u, v) }
  claim is_before(t, u) or (is_no_farther(a, b, t, u) and is_no_farther(a, b, u, t))
  claim is_no_farther(a, b, t, u) or is_no_farther(a, b, u, t)

  (from, to) = (offset(a.from, b.from), offset(a.to, b.to))
  motion = Vector { x: to.x - from.x, y: to.y - from.y, z: to.z - from.z }
  (start, closing, speed_squared) = (dot(from, from), -dot(from, motion), dot(motion, motion))
  prove approach.is_parabola(a, b, start, closing, speed_squared)
  chord(start, closing, speed_squared, t, u)
  chord(start, closing, speed_squared, u, v)
}

// Which of two points of a parabola is lower depends on the slope between them.
proof fn chord(start: Int, closing: Int, speed_squared: Int, t: AnyInstant, u: AnyInstant) {
  require speed_squared >= 0, t.whole > 0, u.whole > 0, not is_before(u, t)

  spec rise = parabola(start, closing, speed_squared, u.elapsed, u.whole) * t.whole * t.whole
    - parabola(start, closing, speed_squared, t.elapsed, t.whole) * u.whole * u.whole
  claim is_before(t, u) or rise == 0
  claim if speed_squared * t.elapsed >= closing * t.whole { rise >= 0 }
  claim if is_before(t, u) and rise >= 0 { speed_squared * u.elapsed >= closing * u.whole }

  run = u.elapsed * t.whole - t.elapsed * u.whole
  (at_t, at_u) =
    (speed_squared * t.elapsed - closing * t.whole, speed_squared * u.elapsed - closing * u.whole)

  // The slope between them is the mean of the slopes at the two.
  prove rise == run * (at_t * u.whole + at_u * t.whole)
  if run > 0 { keeps_sign(at_t * u.whole + at_u * t.whole, run) }
}

// The closest moment decides whether any is in range.
proof fn closest_decides(
  a: Segment,
  b: Segment,
  portion: Portion,
  at: AnyInstant,
  square: Int,
  distance: Int,
) {
  require portion.is_closest_at(a, b, at, square)
  claim portion.has_meeting(a, b, distance) == (square <= distance * distance * at.whole)

  prove every t: AnyInstant {
    if portion.has(t)
        and separation(a, b, t.elapsed, t.whole) <= distance * distance * t.whole * t.whole {
      square <= distance * distance * at.whole
    }
  } by {
    approach.closest_is_in_range(square, at.whole, separation_at(a, b, t), t.whole, distance)
  }
}

pub proof fn Portion.either_way_round(self, a: Segment, b: Segment, distance: Int) {
  claim @has_meeting(a, b, distance) == @has_meeting(b, a, distance)
}
