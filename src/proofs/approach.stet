part of approach

// The squared distance is a parabola in time. `start` is its value when the step begins.
pub spec fn parabola(
  start: Int,
  closing: Int,
  speed_squared: Int,
  elapsed: Int,
  whole: Int,
) -> Int {
  start * whole * whole - 2 * closing * elapsed * whole + speed_squared * elapsed * elapsed
}

// Where the separation is lowest, in each of the three cases that `closest` tells apart.
pub proof fn lowest_points(a: Segment, b: Segment, start: Int, closing: Int, speed_squared: Int) {
  require is_parabola(a, b, start, closing, speed_squared), speed_squared >= 0
  claim every t: AnyInstant {
    if t.is_in_step() {
      now = separation(a, b, t.elapsed, t.whole)
      (closing > 0 or start * t.whole * t.whole <= now)
        and (closing < speed_squared
          or (start - 2 * closing + speed_squared) * t.whole * t.whole <= now)
        and (start * speed_squared - closing * closing) * t.whole * t.whole <= now * speed_squared
    }
  } by {
    if closing >= speed_squared {
      lowest_at_end(start, closing, speed_squared, t.elapsed, t.whole)
    }

    lowest_at_vertex(start, closing, speed_squared, t.elapsed, t.whole)
  }
}

proof fn vertex_is_closest(a: Segment, b: Segment, start: Int, pass: Approach) {
  require is_parabola(a, b, start, pass.at.elapsed, pass.at.whole)
  require pass.scaled_square.value() == start * pass.at.whole - pass.at.elapsed * pass.at.elapsed
  claim is_closest(a, b, pass)

  lowest_points(a, b, start, pass.at.elapsed, pass.at.whole)
}

pub spec fn is_parabola(
  a: Segment,
  b: Segment,
  start: Int,
  closing: Int,
  speed_squared: Int,
) -> Bool {
  every t: AnyInstant {
    separation(a, b, t.elapsed, t.whole)
      == parabola(start, closing, speed_squared, t.elapsed, t.whole)
  }
}

proof fn lowest_at_end(start: Int, closing: Int, speed_squared: Int, elapsed: Int, whole: Int) {
  require 0 <= speed_squared <= closing, 0 <= elapsed <= whole
  claim (start - 2 * closing + speed_squared) * whole * whole
    <= parabola(start, closing, speed_squared, elapsed, whole)
}

// The two sides differ by the square of `speed_squared * elapsed - closing * whole`.
proof fn lowest_at_vertex(start: Int, closing: Int, speed_squared: Int, elapsed: Int, whole: Int) {
  claim (start * speed_squared - closing * closing) * whole * whole
    <= parabola(start, closing, speed_squared, elapsed, whole) * speed_squared
}

// If any instant is in range, so is the closest one.
proof fn closest_is_in_range(square: Int, scale: Int, other: Int, whole: Int, distance: Int) {
  require scale > 0, whole > 0
  claim if square * whole * whole <= other * scale
      and other <= distance * distance * whole * whole {
    square <= scale * distance * distance
  }
}
