// The sieve's two estimates, for one pair of sketches. Each takes the pair's offsets at the start
// and the end of the step, in units. If the line between those comes within range of zero, each is
// proved to keep the pair.
import ./approach { AnyInstant }
import ./geometry { Vec, is_near_at, mix }
import ./rounding
import ./sketch { Sketch, end_field, larger, smaller, square }

part proofs/estimates

pub type Offset = [i16; 3]

pub spec fn vec(offset: Offset) -> Vec { Vec { x: offset[0], y: offset[1], z: offset[2] } }

// The offset of one sketch from another, at the start or from `end_field` on.
pub inline fn offset(a: Sketch, b: Sketch, field: Int) -> Offset {
  require 0 <= field <= end_field

  [b[field] -% a[field], b[field + 1] -% a[field + 1], b[field + 2] -% a[field + 2]]
}

// In units, two tame sketches come within `range` if their segments come within the distance, and
// their offset changes by no more than `motion`.
pub data Limits { range: Int where 1 <= it <= 32_100, motion: Int where 0 <= it <= 32_100 }

pub spec fn Limits.are_met(self, a: Sketch, b: Sketch) -> Bool {
  opaque

  (start, end) = (vec(offset(a, b, 0)), vec(offset(a, b, end_field)))
  end.minus(start).is_within(@motion) and any t: AnyInstant { is_near_at(start, end, t, @range) }
}

// The 1 allows for the products' low halves, which are dropped.
pub fn Limits.product(self) -> i16 { i16(@range * (@range + @motion) / 65_536 + 1) }

// The extra unit allows for the rounding in `squared_miss`.
pub inline fn Limits.squared_miss(self) -> F32 { F32(@range + 1) * F32(@range + 1) }

pub proof fn first_keeps_the_pair(a: Sketch, b: Sketch, u: Int, v: Int, limits: Limits) {
  require limits.are_met(a, b), 0 <= u < 3, 0 <= v < 3, u != v

  spec start = offset(a, b, 0)
  spec end = offset(a, b, end_field)
  claim greater_product(start[u], start[v], end[u], end[v]) <= limits.product()

  bound = limits.range * (limits.range + limits.motion)
  prove every t: AnyInstant {
    if is_near_at(vec(start), vec(end), t, limits.range) {
      -bound <= start[u] * end[v] - start[v] * end[u] <= bound
        and start[u] * end[u] + start[v] * end[v] <= bound
    }
  } by {
    seen_from_a_side(start, end, u, v, t, limits)
    products_are_bounded(side(start, u, v), side(end, u, v), t, limits.range, limits.motion)
  }
}

pub proof fn second_keeps_the_pair(a: Sketch, b: Sketch, limits: Limits) {
  require limits.are_met(a, b)

  spec start = offset(a, b, 0)
  spec end = offset(a, b, end_field)
  claim squared_miss(start, end) <= limits.squared_miss()

  prove every t: AnyInstant {
    if is_near_at(vec(start), vec(end), t, limits.range) {
      squared_miss(start, end) <= limits.squared_miss()
    }
  } by {
    miss_is_within(start, end, t, limits)
  }
}

// The first estimate is the greater of the cross product's size and the dot product, over 2^16. It
// sees just two axes, `u` and `v`.
pub inline fn greater_product(a_u: i16, a_v: i16, b_u: i16, b_v: i16) -> i16 {
  claim every bound in 0..32_000 * 65_536 {
    if -bound <= a_u * b_v - a_v * b_u <= bound and a_u * b_u + a_v * b_v <= bound {
      result <= bound / 65_536 + 1
    }
  }

  cross = high_half(a_u, b_v) -% high_half(a_v, b_u)
  dot = high_half(a_u, b_u) +% high_half(a_v, b_v)
  max(i16.wrap(cross.abs()), dot)
}

pub inline fn high_half(a: i16, b: i16) -> i16 {
  claim result * 65_536 <= a * b < (result + 1) * 65_536, -16_384 <= result <= 16_384

  i16((i32(a) * i32(b)) >> 16)
}

// The second estimate is the square of the miss distance.
pub inline fn squared_miss(start: Offset, end: Offset) -> F32 {
  moment = closest_moment(start, end)
  square(
    offset_at(start[0], end[0], moment),
    offset_at(start[1], end[1], moment),
    offset_at(start[2], end[2], moment),
  )
}

inline fn closest_moment(start: Offset, end: Offset) -> F32 {
  moment_of(closing(start, end), speed_squared(start, end))
}

inline fn closing(start: Offset, end: Offset) -> F32 {
  closing_along(start[0], end[0])
    + closing_along(start[1], end[1])
    + closing_along(start[2], end[2])
}

inline fn closing_along(start: i16, end: i16) -> F32 { F32(start) * fall(start, end) }

inline fn speed_squared(start: Offset, end: Offset) -> F32 {
  square(fall(start[0], end[0]), fall(start[1], end[1]), fall(start[2], end[2]))
}

// Motion is a whole number of units, so the 1 only matters when there's none.
inline fn moment_of(dividend: F32, divisor: F32) -> F32 {
  claim 0.0 <= result <= 1.0

  smaller(larger(dividend / larger(divisor, 1.0), 0.0), 1.0)
}

inline fn fall(start: i16, end: i16) -> F32 { F32(i32(start) - end) }

inline fn offset_at(start: i16, end: i16, moment: F32) -> F32 {
  F32(start) - fall(start, end) * moment
}
