// The exact closest approach of two objects during just a part of a step. The segments aren't cut
// there, as their new ends would have to be rounded.
import big { Integer }
import ./approach {
  AnyInstant, Approach, Instant, Vector, dot, is_closest_at, offset, parabola, separation,
}
import ./space { Distance, Segment }

part proofs/portion

// A number of microseconds after a step's start.
type Elapsed = Int where -2 * space.limit < it < 2 * space.limit

// The moments from `first` to `last` of a step that lasts for `whole`, with both included. There
// may be just one, or none.
pub data Portion { first: Elapsed, last: Elapsed, whole: Elapsed }
  where 0 <= first and last <= whole and whole > 0

pub const whole_step = Portion { first: 0, last: 1, whole: 1 }

pub fn Portion.is_empty(self) -> Bool { @first > @last }

pub fn Portion.is_whole(self) -> Bool { @first == 0 and @last == @whole }

pub spec fn Portion.has(self, t: AnyInstant) -> Bool {
  t.is_in_step() and @first * t.whole <= t.elapsed * @whole <= @last * t.whole
}

// Whether the objects are within `distance` of each other at any moment of the portion.
pub spec fn Portion.has_meeting(self, a: Segment, b: Segment, distance: Int) -> Bool {
  opaque

  any t: AnyInstant {
    @has(t) and separation(a, b, t.elapsed, t.whole) <= distance * distance * t.whole * t.whole
  }
}

// The instant `at` is in the portion, and the squared distance then is `square / at.whole`. In the
// portion, the objects are never closer than that, and until then they're farther apart.
pub spec fn Portion.is_closest_at(
  self,
  a: Segment,
  b: Segment,
  at: AnyInstant,
  square: Int,
) -> Bool {
  opaque

  @has(at) and separation(a, b, at.elapsed, at.whole) == square * at.whole and every t: AnyInstant {
    if @has(t) {
      least = square * t.whole * t.whole
      now = separation(a, b, t.elapsed, t.whole) * at.whole
      least <= now and (t.elapsed * at.whole >= at.elapsed * t.whole or least < now)
    }
  }
}

pub spec fn Portion.is_closest(self, a: Segment, b: Segment, pass: Approach) -> Bool {
  @is_closest_at(a, b, instant_of(pass), pass.scaled_square.value())
}

pub spec fn instant_of(pass: Approach) -> AnyInstant {
  AnyInstant { elapsed: pass.at.elapsed, whole: pass.at.whole }
}

// Returns the closest approach in the portion, if the objects come within `distance` there.
pub fn Portion.close_pass(self, a: Segment, b: Segment, distance: Distance) -> Approach? {
  require not @is_empty()
  claim (result is not none) == @has_meeting(a, b, distance)
  claim if result is some(pass) { @is_closest(a, b, pass) }

  pass = @closest(a, b, try approach.close_pass(a, b, distance))
  proof closest_decides(a, b, self, instant_of(pass), pass.scaled_square.value(), distance)
  allowed = Integer.from_i128(pass.at.whole).mul_int(distance).mul_int(distance)
  if pass.scaled_square.compare(allowed) <= 0 { pass } else { none }
}

// Takes the whole step's closest approach. The objects close in until then, and never do after.
fn Portion.closest(self, a: Segment, b: Segment, take nearest: Approach) -> Approach {
  proved require not @is_empty(), approach.is_closest(a, b, nearest)
  claim @is_closest(a, b, result)

  if compare(nearest.at, @first, @whole) < 0 {
    proof closest_at_first(a, b, self, instant_of(nearest), nearest.scaled_square.value())
    return approach_at(a, b, @first, @whole)
  }

  if compare(nearest.at, @last, @whole) > 0 {
    proof closest_at_last(a, b, self, instant_of(nearest), nearest.scaled_square.value())
    return approach_at(a, b, @last, @whole)
  }

  nearest
}

// Compares an instant with the fraction `elapsed / whole`.
fn compare(at: Instant, elapsed: Elapsed, whole: Elapsed) -> Int {
  Integer.from_i128(at.elapsed).mul_int(whole).compare(Integer.from_i128(at.whole).mul_int(elapsed))
}

// How near the objects are after `elapsed / whole` of the step. The squared distance then is a
// fraction over the square of `whole`, so the instant is written as one too.
fn approach_at(a: Segment, b: Segment, elapsed: Elapsed, whole: Elapsed) -> Approach {
  require 0 <= elapsed <= whole, whole > 0
  claim result.at.elapsed == elapsed * whole and result.at.whole == whole * whole
  claim result.scaled_square.value() == separation(a, b, elapsed, whole)

  (start, end) = (offset(a.from, b.from), offset(a.to, b.to))
  x = Integer.from_i128(i128(start.x) * (whole - elapsed) + i128(end.x) * elapsed)
  y = Integer.from_i128(i128(start.y) * (whole - elapsed) + i128(end.y) * elapsed)
  z = Integer.from_i128(i128(start.z) * (whole - elapsed) + i128(end.z) * elapsed)
  Approach {
    at: Instant { elapsed: i128(elapsed) * whole, whole: i128(whole) * whole },
    scaled_square: x.mul(x).add(y.mul(y)).add(z.mul(z)),
  }
}
