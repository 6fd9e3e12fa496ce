// The exact closest approach of two objects during one time step.
import big { Integer }
import ./space { Distance, Point, Segment, Time }

part proofs/approach

// A moment in a step, as the fraction `elapsed / whole` of it.
pub data Instant { elapsed: i128, whole: i128 } where 0 <= elapsed <= whole and whole > 0

// The squared distance at the closest instant is `scaled_square / at.whole`.
pub data Approach { at: Instant, scaled_square: Integer }

// The same as an Instant, but with no limit on its numbers, so it can be any rational moment.
pub spec data AnyInstant { elapsed: Int, whole: Int }

pub spec fn AnyInstant.is_in_step(self) -> Bool { 0 <= @elapsed <= @whole and @whole > 0 }

// The squared distance between two objects when `elapsed / whole` of the step has passed. It's
// multiplied by the square of `whole`, which makes it a whole number.
pub spec fn separation(a: Segment, b: Segment, elapsed: Int, whole: Int) -> Int {
  x = between(a.from.x, a.to.x, elapsed, whole) - between(b.from.x, b.to.x, elapsed, whole)
  y = between(a.from.y, a.to.y, elapsed, whole) - between(b.from.y, b.to.y, elapsed, whole)
  z = between(a.from.z, a.to.z, elapsed, whole) - between(b.from.z, b.to.z, elapsed, whole)
  x * x + y * y + z * z
}

pub spec fn between(from: Int, to: Int, elapsed: Int, whole: Int) -> Int {
  from * (whole - elapsed) + to * elapsed
}

// Whether the objects are within `distance` of each other at any moment of the step.
pub spec fn come_within(a: Segment, b: Segment, distance: Int) -> Bool {
  opaque

  any t: AnyInstant {
    t.is_in_step()
      and separation(a, b, t.elapsed, t.whole) <= distance * distance * t.whole * t.whole
  }
}

// Returns the closest approach, if the objects come within `distance` of each other.
pub fn close_pass(a: Segment, b: Segment, distance: Distance) -> Approach? {
  // No pass is missed, however briefly the objects are in range, and there are no false alarms.
  claim (result is not none) == come_within(a, b, distance)
  claim if result is some(pass) { is_closest(a, b, pass) }

  pass = closest(a, b)
  allowed = Integer.from_i128(pass.at.whole).mul_int(distance).mul_int(distance)
  prove every t: AnyInstant {
    if t.is_in_step()
        and separation(a, b, t.elapsed, t.whole) <= distance * distance * t.whole * t.whole {
      pass.scaled_square.value() <= allowed.value()
    }
  } by {
    other = separation(a, b, t.elapsed, t.whole)
    closest_is_in_range(pass.scaled_square.value(), pass.at.whole, other, t.whole, distance)
  }

  if pass.scaled_square.compare(allowed) <= 0 { pass } else { none }
}

pub spec fn is_closest(a: Segment, b: Segment, pass: Approach) -> Bool {
  is_closest_at(a, b, pass.at.elapsed, pass.at.whole, pass.scaled_square.value())
}

// After `elapsed / whole` of the step, the squared distance is `square / whole`. The objects are
// never closer than that, and until then they're farther apart.
pub spec fn is_closest_at(a: Segment, b: Segment, elapsed: Int, whole: Int, square: Int) -> Bool {
  opaque

  separation(a, b, elapsed, whole) == square * whole and square >= 0 and every t: AnyInstant {
    if t.is_in_step() {
      least = square * t.whole * t.whole
      now = separation(a, b, t.elapsed, t.whole) * whole
      least <= now and (t.elapsed * whole >= elapsed * t.whole or least < now)
    }
  }
}

// Objects that keep the same distance are closest at the start.
fn closest(a: Segment, b: Segment) -> Approach {
  claim is_closest(a, b, result)

  start = offset(a.from, b.from)
  end = offset(a.to, b.to)
  motion = Vector { x: end.x - start.x, y: end.y - start.y, z: end.z - start.z }
  closing = -dot(start, motion)
  speed_squared = dot(motion, motion)
  start_square = Integer.from_i128(dot(start, start))
  proof lowest_points(a, b, start_square.value(), closing, speed_squared)
  if closing <= 0 {
    return Approach { at: Instant { elapsed: 0, whole: 1 }, scaled_square: start_square }
  }

  if closing >= speed_squared {
    end_square = Integer.from_i128(dot(end, end))
    return Approach { at: Instant { elapsed: 1, whole: 1 }, scaled_square: end_square }
  }

  big_closing = Integer.from_i128(closing)
  scaled_square =
    start_square.mul(Integer.from_i128(speed_squared)).sub(big_closing.mul(big_closing))
  prove scaled_square.value() == start_square.value() * speed_squared - closing * closing
  Approach { at: Instant { elapsed: closing, whole: speed_squared }, scaled_square }
}

// Whether two objects are within `distance` of each other at a sample.
pub fn is_within(a: Point, b: Point, distance: Distance) -> Bool {
  claim result
    == ((a.x - b.x) * (a.x - b.x) + (a.y - b.y) * (a.y - b.y) + (a.z - b.z) * (a.z - b.z)
      <= distance * distance)

  apart = offset(a, b)
  dot(apart, apart) <= i128(distance) * distance
}

pub fn Approach.is_nearer_than(self, other: Approach) -> Bool {
  claim result
    == (@scaled_square.value() * other.at.whole < other.scaled_square.value() * @at.whole)

  own = @scaled_square.mul(Integer.from_i128(other.at.whole))
  own.compare(other.scaled_square.mul(Integer.from_i128(@at.whole))) < 0
}

// `miss` is the square root of `square / scale`, to the nearest whole number. A half rounds up.
pub spec fn is_nearest_root(miss: Int, square: Int, scale: Int) -> Bool {
  miss >= 0
    and (miss == 0 or (2 * miss - 1) * (2 * miss - 1) * scale <= 4 * square)
    and 4 * square < (2 * miss + 1) * (2 * miss + 1) * scale
}

// `time` is `elapsed / whole` of the way from `start` to `end`, to the nearest whole number. A half
// rounds up.
pub spec fn is_nearest_time(time: Int, start: Int, end: Int, elapsed: Int, whole: Int) -> Bool {
  (2 * time - 1) * whole <= 2 * between(start, end, elapsed, whole) < (2 * time + 1) * whole
}

// The distance, in millimetres.
pub fn Approach.miss(self) -> Int {
  claim is_nearest_root(result, @scaled_square.value(), @at.whole)

  quotient = @scaled_square.mul_int(4).div_rounded(Integer.from_i128(@at.whole), :floor)
    else panic("`whole` is positive")
  doubled_square = quotient.to_i128() else panic("a distance's square fits in 128 bits")
  doubled = root(doubled_square)
  proof halved_root(@scaled_square.value(), @at.whole, doubled_square, doubled)
  (doubled + 1) / 2
}

// The square root, rounded down. The one for big numbers isn't proved, so this is a binary search.
fn root(square: i128) -> Int {
  require 0 <= square < i128(1) << 120
  claim result >= 0 and result * result <= square < (result + 1) * (result + 1)

  var low = 0, high = 1 << 60
  while high - low > 1 {
    middle = (low + high) / 2
    if i128(middle) * middle <= square { low = middle } else { high = middle }
  }

  low
}

// The time in a step from `start` to `end`, in microseconds.
pub fn Instant.time(self, start: Time, end: Time) -> Time {
  require start < end
  claim is_nearest_time(result, start, end, @elapsed, @whole)
  claim start <= result <= end

  passed = i128(end - start).mul_div(@elapsed, @whole, :half_up)
    else panic("it's no more than the step's length")
  start + Int(passed)
}

pub type Component = Int where -4 * space.limit < it < 4 * space.limit
pub data Vector { x: Component, y: Component, z: Component }

pub fn offset(a: Point, b: Point) -> Vector { Vector { x: a.x - b.x, y: a.y - b.y, z: a.z - b.z } }

pub fn dot(a: Vector, b: Vector) -> i128 { i128(a.x) * b.x + i128(a.y) * b.y + i128(a.z) * b.z }
