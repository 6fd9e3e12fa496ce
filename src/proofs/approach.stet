part of approach

// The squared distance is a parabola in time. `start` is its value when the step begins.
pub spec fn parabola(
  start: Int,
  closing: Int,
  speed_squared: Int,
  elapsed: Int,
  whole: Int,
) -> Int {
  start * whole * whole - 2 * closing * elapsed * whole + speed_squared * elapsed * elapsed
}

// Where the separation is lowest, in each of the three cases that `closest` tells apart.
pub proof fn lowest_points(a: Segment, b: Segment, start: Int, closing: Int, speed_squared: Int) {
  require is_parabola(a, b, start, closing, speed_squared), speed_squared >= 0
  claim if closing <= 0 { is_closest_at(a, b, 0, 1, start) }
  claim if closing > 0 and closing >= speed_squared {
    is_closest_at(a, b, 1, 1, start - 2 * closing + speed_squared)
  }

  claim if 0 < closing < speed_squared {
    is_closest_at(a, b, closing, speed_squared, start * speed_squared - closing * closing)
  }

  if closing > 0 and closing >= speed_squared {
    closest_at_end(a, b, start, closing, speed_squared)
  } else if closing > 0 {
    closest_at_vertex(a, b, start, closing, speed_squared)
  }
}

proof fn closest_at_end(a: Segment, b: Segment, start: Int, closing: Int, speed_squared: Int) {
  require is_parabola(a, b, start, closing, speed_squared)
  require 0 <= speed_squared <= closing, closing > 0
  claim is_closest_at(a, b, 1, 1, start - 2 * closing + speed_squared)

  prove every t: AnyInstant {
    if t.is_in_step() {
      least = (start - 2 * closing + speed_squared) * t.whole * t.whole
      now = separation(a, b, t.elapsed, t.whole)
      least <= now and (t.elapsed >= t.whole or least < now)
    }
  } by {
    lowest_at_end(start, closing, speed_squared, t.elapsed, t.whole)
  }
}

proof fn closest_at_vertex(a: Segment, b: Segment, start: Int, closing: Int, speed_squared: Int) {
  require is_parabola(a, b, start, closing, speed_squared), 0 < closing < speed_squared
  claim is_closest_at(a, b, closing, speed_squared, start * speed_squared - closing * closing)

  on_parabola(a, b, start, closing, speed_squared, closing, speed_squared)
  prove every t: AnyInstant {
    if t.is_in_step() {
      least = (start * speed_squared - closing * closing) * t.whole * t.whole
      now = separation(a, b, t.elapsed, t.whole) * speed_squared
      least <= now and (t.elapsed * speed_squared >= closing * t.whole or least < now)
    }
  } by {
    lowest_at_vertex(start, closing, speed_squared, t.elapsed, t.whole)
  }
}

proof fn on_parabola(
  a: Segment,
  b: Segment,
  start: Int,
  closing: Int,
  speed_squared: Int,
  elapsed: Int,
  whole: Int,
) {
  require is_parabola(a, b, start, closing, speed_squared)
  claim separation(a, b, elapsed, whole) == parabola(start, closing, speed_squared, elapsed, whole)
  claim separation(a, b, elapsed, whole) >= 0
}

pub spec fn is_parabola(
  a: Segment,
  b: Segment,
  start: Int,
  closing: Int,
  speed_squared: Int,
) -> Bool {
  every t: AnyInstant {
    separation(a, b, t.elapsed, t.whole)
      == parabola(start, closing, speed_squared, t.elapsed, t.whole)
  }
}

proof fn lowest_at_end(start: Int, closing: Int, speed_squared: Int, elapsed: Int, whole: Int) {
  require 0 <= speed_squared <= closing, closing > 0, 0 <= elapsed <= whole

  spec least = (start - 2 * closing + speed_squared) * whole * whole
  spec now = parabola(start, closing, speed_squared, elapsed, whole)
  claim least <= now and (elapsed == whole or least < now)

  prove elapsed == whole or 2 * closing * whole > speed_squared * (whole + elapsed)
}

// The two sides differ by the square of `lead`.
proof fn lowest_at_vertex(start: Int, closing: Int, speed_squared: Int, elapsed: Int, whole: Int) {
  spec least = (start * speed_squared - closing * closing) * whole * whole
  spec now = parabola(start, closing, speed_squared, elapsed, whole) * speed_squared
  spec lead = speed_squared * elapsed - closing * whole
  claim least <= now and (lead == 0 or least < now)
}

// If any instant is in range, so is the closest one.
proof fn closest_is_in_range(square: Int, scale: Int, other: Int, whole: Int, distance: Int) {
  require scale > 0, whole > 0
  claim if square * whole * whole <= other * scale
      and other <= distance * distance * whole * whole {
    square <= scale * distance * distance
  }
}

// Twice the root is rounded down, so half of one more is the nearest.
pub proof fn halved_root(square: Int, scale: Int, quotient: Int, doubled: Int) {
  require scale > 0, quotient * scale <= 4 * square < (quotient + 1) * scale
  require doubled >= 0, doubled * doubled <= quotient < (doubled + 1) * (doubled + 1)
  claim is_nearest_root((doubled + 1) / 2, square, scale)
}

// The closest instant decides whether any is in range.
pub proof fn closest_decides(
  a: Segment,
  b: Segment,
  elapsed: Int,
  whole: Int,
  square: Int,
  distance: Int,
) {
  require is_closest_at(a, b, elapsed, whole, square), 0 <= elapsed <= whole, whole > 0
  claim come_within(a, b, distance) == (square <= distance * distance * whole)

  prove every t: AnyInstant {
    if t.is_in_step()
        and separation(a, b, t.elapsed, t.whole) <= distance * distance * t.whole * t.whole {
      square <= distance * distance * whole
    }
  } by {
    closest_is_in_range(square, whole, separation(a, b, t.elapsed, t.whole), t.whole, distance)
  }
}

pub proof fn either_way_round(a: Segment, b: Segment, distance: Int) {
  claim come_within(a, b, distance) == come_within(b, a, distance)
}
