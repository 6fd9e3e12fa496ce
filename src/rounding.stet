// Facts about floats, which tie their sums of squares to exact ones. Nothing here runs.
//
// The prover does best with floats in small lemmas, where each number has a range, an error is
// written as `(a - b).abs() <= …`, and a sum of unknown sign is split by `cases`.
import ./geometry { Vec }
import ./sketch { square }

// Every whole number here is this large at most.
pub const most = 200_000_000_000_000_000

pub spec fn squared(n: Int) -> F64 {
  require -most <= n <= most

  F64(n) * F64(n)
}

pub spec fn norm(v: Vec) -> F64 {
  require v.is_boxed(most)

  squared(v.x) + squared(v.y) + squared(v.z)
}

pub spec fn sum_of_squares(x: F32, y: F32, z: F32) -> F64 {
  F64(x) * F64(x) + F64(y) * F64(y) + F64(z) * F64(z)
}

pub proof fn square_is_accurate(x: F32, y: F32, z: F32) {
  require x.abs() <= 4e16, y.abs() <= 4e16, z.abs() <= 4e16
  claim sum_of_squares(x, y, z) * 0.9999998 - 1e-9 <= F64(square(x, y, z))
  claim F64(square(x, y, z)) <= sum_of_squares(x, y, z) * 1.0000002 + 1e-9
  claim 0.0 <= square(x, y, z) <= 1e34
}

// A number that may be too large to convert in one piece.
spec fn wide(n: Int) -> F64 {
  opaque

  if 0 <= n < 1 << 118 {
    F64(n / (1 << 56)) * 72_057_594_037_927_936.0 + F64(n % (1 << 56))
  } else {
    0.0
  }
}

spec fn is_about(a: F64, b: F64, error: F64) -> Bool {
  0.0 <= a <= 1e37
    and 0.0 <= b <= 1e37
    and a <= b * (1.0 + error) + error
    and b <= a * (1.0 + error) + error
}

proof fn wide_square(n: Int) {
  require -most <= n <= most
  claim 0 <= n * n <= most * most and is_about(wide(n * n), squared(n), 1e-12)

  geometry.product_is_bounded(n, most, n, most)
}

proof fn wide_sum(a: Int, b: Int) {
  require a >= 0, b >= 0, a + b < 1 << 118
  claim is_about(wide(a + b), wide(a) + wide(b), 1e-12)
}

proof fn wide_order(a: Int, b: Int) {
  require 0 <= a <= b, b < 1 << 118
  claim 0.0 <= wide(b) <= 1e37 and 0.0 <= wide(a) <= wide(b) * 1.000000000001 + 1e-12
}

proof fn wide_norm(v: Vec) {
  require v.is_boxed(most)
  claim 0 <= v.dot(v) <= 3 * most * most and is_about(wide(v.dot(v)), norm(v), 1e-11)

  wide_square(v.x)
  wide_square(v.y)
  wide_square(v.z)
  wide_sum(v.x * v.x + v.y * v.y, v.z * v.z)
}

pub proof fn to_floats(v: Vec, length: Int, w: Vec) {
  require v.is_boxed(most),
    w.is_boxed(most),
    1 <= length <= most,
    v.dot(v) <= length * length + w.dot(w)
  claim norm(v) <= (squared(length) + norm(w)) * 1.000000001

  wide_norm(v)

  // Each side is about its wide form, and those keep their order.
  wide_order(v.dot(v), length * length + w.dot(w))
}

pub proof fn from_floats(v: Vec, length: Int) {
  require v.is_boxed(most), 1 <= length <= most, norm(v) <= squared(length) * 0.999999999
  claim v.is_within(length)

  wide_norm(v)
  wide_square(length)
  prove squared(length) >= 0.999
  if v.dot(v) > length * length { wide_order(length * length, v.dot(v)) }
}

pub proof fn under_root(x: F32, total: F32) {
  require x.abs() <= 4e16, 0.0 <= total <= 1e34, F64(x) * F64(x) <= F64(total) * 1.000001 + 1e-8
  claim F64(x).abs() <= F64(total.sqrt()) * 1.000001 + 0.001, 0.0 <= total.sqrt() <= 2e17
}
