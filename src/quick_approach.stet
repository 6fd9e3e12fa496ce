// The same exact answers as `approach` gives, without its big numbers. It serves a pair that starts
// within 2,147 km, and whose relative motion in the step is no longer than that.
import big { Integer }
import ./approach { Approach, Instant, Vector, dot, offset }
import ./space { Distance, Segment, Time }

const longest = 1 << 31

type Square = Int where 0 <= it < longest * longest

// The objects are closest after `elapsed / whole` of the step, at a squared distance of
// `scaled_square / whole`.
pub type QuickApproach {
  pub readonly elapsed: Square,
  pub readonly whole: Square,
  pub readonly scaled_square: i128,
} where elapsed <= whole and whole > 0 and scaled_square <= i128(longest * longest) * whole

pub spec fn QuickApproach.is_closest(self, a: Segment, b: Segment) -> Bool {
  approach.is_closest_at(a, b, @elapsed, @whole, @scaled_square)
}

// Returns none if the numbers are too large.
pub inline fn closest(a: Segment, b: Segment) -> QuickApproach? {
  claim if result is some(quick) { quick.is_closest(a, b) }

  start = offset(a.from, b.from)
  end = offset(a.to, b.to)
  motion = Vector { x: end.x - start.x, y: end.y - start.y, z: end.z - start.z }
  start_square = try Square.of(dot(start, start))
  speed_squared = try Square.of(dot(motion, motion))
  closing = -dot(start, motion)
  proof approach.lowest_points(a, b, start_square, closing, speed_squared)
  if closing <= 0 {
    return QuickApproach { elapsed: 0, whole: 1, scaled_square: start_square }
  }

  if closing >= speed_squared {
    return QuickApproach { elapsed: 1, whole: 1, scaled_square: dot(end, end) }
  }

  elapsed = Square(closing)
  scaled_square = i128(start_square) * speed_squared - i128(elapsed) * elapsed
  QuickApproach { elapsed, whole: speed_squared, scaled_square }
}

pub fn QuickApproach.widen(self) -> Approach {
  Approach {
    at: Instant { elapsed: @elapsed, whole: @whole },
    scaled_square: Integer.from_i128(@scaled_square),
  }
}

pub fn QuickApproach.is_within(self, distance: Distance) -> Bool {
  claim result == (@scaled_square <= distance * distance * @whole)

  distance >= longest or @scaled_square <= i128(distance * distance) * @whole
}

// The distance, in millimetres.
pub fn QuickApproach.miss(self) -> Distance {
  claim approach.is_nearest_root(result, @scaled_square, @whole)

  doubled_square = quotient(4 * @scaled_square, @whole)
  doubled = Int(doubled_square.isqrt())
  proof approach.halved_root(@scaled_square, @whole, doubled_square, doubled)
  (doubled + 1) / 2
}

// The time in a step from `start` to `end`, in microseconds.
pub fn QuickApproach.time(self, start: Time, end: Time) -> Time {
  require start < end
  claim approach.is_nearest_time(result, start, end, @elapsed, @whole)
  claim start <= result <= end

  start + (Int(quotient(i128(2 * (end - start)) * @elapsed, @whole)) + 1) / 2
}

// This takes one instruction, as the answer fits in 64 bits.
inline fn quotient(dividend: i128, divisor: Square) -> u64 {
  claim result * divisor <= dividend < (result + 1) * divisor

  u64(dividend >> 64).div_wide(u64.wrap(dividend), u64(divisor)).0
}
