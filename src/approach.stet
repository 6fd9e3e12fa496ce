// The exact closest approach of two objects during one time step.
import big { Integer }
import ./space { Distance, Point, Segment, Time }

part proofs/approach

// A moment in a step, as the fraction `elapsed / whole` of it.
pub data Instant { elapsed: i128, whole: i128 } where 0 <= elapsed <= whole and whole > 0

// The squared distance at the closest instant is `scaled_square / at.whole`.
pub data Approach { at: Instant, scaled_square: Integer }

// The same as an Instant, but with no limit on its numbers, so it can be any rational moment.
pub spec data AnyInstant { elapsed: Int, whole: Int }

pub spec fn AnyInstant.is_in_step(self) -> Bool { 0 <= @elapsed <= @whole and @whole > 0 }

// The squared distance between two objects when `elapsed / whole` of the step has passed. It's
// multiplied by the square of `whole`, which makes it a whole number.
pub spec fn separation(a: Segment, b: Segment, elapsed: Int, whole: Int) -> Int {
  x = between(a.from.x, a.to.x, elapsed, whole) - between(b.from.x, b.to.x, elapsed, whole)
  y = between(a.from.y, a.to.y, elapsed, whole) - between(b.from.y, b.to.y, elapsed, whole)
  z = between(a.from.z, a.to.z, elapsed, whole) - between(b.from.z, b.to.z, elapsed, whole)
  x * x + y * y + z * z
}

pub spec fn between(from: Int, to: Int, elapsed: Int, whole: Int) -> Int {
  from * (whole - elapsed) + to * elapsed
}

// Returns the closest approach, if the objects come within `distance` of each other.
pub fn close_pass(a: Segment, b: Segment, distance: Distance) -> Approach? {
  // No pass is missed, however briefly the objects are in range.
  claim every t: AnyInstant {
    if t.is_in_step()
        and separation(a, b, t.elapsed, t.whole) <= distance * distance * t.whole * t.whole {
      result is not none
    }
  }

  // There are no false alarms.
  claim if result is some(pass) {
    separation(a, b, pass.at.elapsed, pass.at.whole)
      <= distance * distance * pass.at.whole * pass.at.whole
  }

  claim if result is some(pass) { is_closest(a, b, pass) }

  pass = closest(a, b)
  allowed = Integer.from_i128(pass.at.whole).mul_int(distance).mul_int(distance)
  prove every t: AnyInstant {
    if t.is_in_step()
        and separation(a, b, t.elapsed, t.whole) <= distance * distance * t.whole * t.whole {
      pass.scaled_square.value() <= allowed.value()
    }
  } by {
    other = separation(a, b, t.elapsed, t.whole)
    closest_is_in_range(pass.scaled_square.value(), pass.at.whole, other, t.whole, distance)
  }

  if pass.scaled_square.compare(allowed) <= 0 { pass } else { none }
}

// The approach has the true distance at its instant, and the objects are never closer than that.
pub spec fn is_closest(a: Segment, b: Segment, pass: Approach) -> Bool {
  square = pass.scaled_square.value()
  separation(a, b, pass.at.elapsed, pass.at.whole) == square * pass.at.whole
    and every t: AnyInstant {
      if t.is_in_step() {
        square * t.whole * t.whole <= separation(a, b, t.elapsed, t.whole) * pass.at.whole
      }
    }
}

// Objects that keep the same distance are closest at the start.
fn closest(a: Segment, b: Segment) -> Approach {
  claim is_closest(a, b, result)

  start = offset(a.from, b.from)
  end = offset(a.to, b.to)
  motion = Vector { x: end.x - start.x, y: end.y - start.y, z: end.z - start.z }
  closing = -dot(start, motion)
  speed_squared = dot(motion, motion)
  start_square = Integer.from_i128(dot(start, start))
  proof lowest_points(a, b, start_square.value(), closing, speed_squared)
  if closing <= 0 {
    return Approach { at: Instant { elapsed: 0, whole: 1 }, scaled_square: start_square }
  }

  if closing >= speed_squared {
    end_square = Integer.from_i128(dot(end, end))
    return Approach { at: Instant { elapsed: 1, whole: 1 }, scaled_square: end_square }
  }

  big_closing = Integer.from_i128(closing)
  scaled_square =
    start_square.mul(Integer.from_i128(speed_squared)).sub(big_closing.mul(big_closing))
  pass = Approach { at: Instant { elapsed: closing, whole: speed_squared }, scaled_square }
  proof vertex_is_closest(a, b, start_square.value(), pass)
  pass
}

// Whether two objects are within `distance` of each other at a sample.
pub fn is_within(a: Point, b: Point, distance: Distance) -> Bool {
  claim result
    == ((a.x - b.x) * (a.x - b.x) + (a.y - b.y) * (a.y - b.y) + (a.z - b.z) * (a.z - b.z)
      <= distance * distance)

  gap = offset(a, b)
  dot(gap, gap) <= i128(distance) * distance
}

pub fn Approach.is_nearer_than(self, other: Approach) -> Bool {
  claim result
    == (@scaled_square.value() * other.at.whole < other.scaled_square.value() * @at.whole)

  own = @scaled_square.mul(Integer.from_i128(other.at.whole))
  own.compare(other.scaled_square.mul(Integer.from_i128(@at.whole))) < 0
}

// The distance, to the nearest millimetre. A half rounds up.
pub fn Approach.miss(self) -> Int {
  doubled_square = @scaled_square.mul_int(4).div_rounded(Integer.from_i128(@at.whole), :down)
    else panic("`whole` is positive")
  doubled = doubled_square.magnitude.sqrt().to_u64() else panic("a distance fits in 64 bits")
  (Int(doubled) + 1) / 2
}

// The time in a step from `start` to `end`, to the nearest microsecond. A half rounds up.
pub fn Instant.time(self, start: Time, end: Time) -> Time {
  require start < end

  passed = i128(end - start).mul_div(@elapsed, @whole, :half_up)
    else panic("it's no more than the step's length")
  start + Int(passed)
}

pub type Component = Int where -4 * space.limit < it < 4 * space.limit
pub data Vector { x: Component, y: Component, z: Component }

pub fn offset(a: Point, b: Point) -> Vector { Vector { x: a.x - b.x, y: a.y - b.y, z: a.z - b.z } }

pub fn dot(a: Vector, b: Vector) -> i128 { i128(a.x) * b.x + i128(a.y) * b.y + i128(a.z) * b.z }
