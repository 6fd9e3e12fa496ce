// A list of points, stored for vector code.
import ./space { Coordinate, Point }

// A coordinate is kept as a float, which is all that most of the work needs, and as its low 32
// bits, which make the float exact again. Only proofs can see `exact`.
pub type Axis {
  pub readonly rough: List<F32> = [],
  low_bits: List<u32> = [],
  pub readonly exact: ProofOnly<List<Coordinate>> = proof_only([]),
}
  claim @rough.size == @exact.size and @low_bits.size == @exact.size
  claim every at, coordinate in @exact { stands_for(@rough[at], @low_bits[at], coordinate) }

pub spec fn stands_for(rough: F32, low_bits: u32, coordinate: Coordinate) -> Bool {
  is_near(rough, coordinate) and low_bits == u32.wrap(coordinate)
}

// The float is off by under one part in eight million.
pub spec fn is_near(rough: F32, coordinate: Coordinate) -> Bool {
  (F64(rough) - F64(coordinate)).abs() <= F64(coordinate).abs() * 1.25e-7
}

pub type Positions { pub readonly axes: [Axis; 3] = [Axis {}, Axis {}, Axis {}] }
  claim @axes[1].exact.size == @axes[0].exact.size and @axes[2].exact.size == @axes[0].exact.size

pub fn Positions.new() -> Positions { Positions {} }

pub spec fn Positions.count(self) -> Int { @axes[0].exact.size }

// The point that was stored at an index.
pub spec fn Positions.stored(self, at: Int) -> Point {
  Point {
    x: @axes[0].exact.get(at) else 0,
    y: @axes[1].exact.get(at) else 0,
    z: @axes[2].exact.get(at) else 0,
  }
}

inline fn Axis.coordinate(self, at: Int) -> Coordinate {
  claim 0 <= at < @exact.size and result == @exact[at]

  near = @rough[at].to_int() else panic("it's near a coordinate")
  prove (@exact[at] - near).abs() < 1 << 31
  near + i32.wrap(@low_bits[at] -% u32.wrap(near))
}

inline fn Axis.push(edit self, coordinate: Coordinate) {
  claim @exact == old @exact + [coordinate]

  @rough.push(F32(coordinate))
  @low_bits.push(u32.wrap(coordinate))
  @exact = proof_only(@exact + [coordinate])
}

inline fn Axis.extend(edit self, other: Axis, first: Size, count: Size) {
  claim first + count <= other.exact.size
    and @exact == old @exact + other.exact[first..first + count]

  @rough.extend(other.rough[first..first + count])
  @low_bits.extend(other.low_bits[first..first + count])
  @exact = proof_only(@exact + other.exact[first..first + count])
}

inline fn Axis.clear(edit self) {
  @rough.clear()
  @low_bits.clear()
  @exact = proof_only([])
}

fn Axis.select(self, indexes: [u32]) -> Axis {
  claim result.exact == indexes.map(at => @exact.get(at) else 0)

  Axis {
    rough: indexes.map(at => @rough[at]),
    low_bits: indexes.map(at => @low_bits[at]),
    exact: proof_only(indexes.map(at => @exact.get(at) else 0)),
  }
}

pub inline fn Positions.point(self, at: Int) -> Point {
  claim result == @stored(at)

  Point { x: @axes[0].coordinate(at), y: @axes[1].coordinate(at), z: @axes[2].coordinate(at) }
}

pub inline fn Positions.prefetch(self, at: Int) {
  for k in 0..3 {
    @axes[k].rough.prefetch(at)
    @axes[k].low_bits.prefetch(at)
  }
}

pub fn Positions.push(edit self, point: Point) {
  claim @count() == (old self).count() + 1 and @stored((old self).count()) == point
  claim every at in 0..(old self).count() { @stored(at) == (old self).stored(at) }

  @axes[0].push(point.x)
  @axes[1].push(point.y)
  @axes[2].push(point.z)
}

// Adds `count` of the other's points, from index `first` on.
pub fn Positions.extend(edit self, other: Positions, first: Size, count: Size) {
  claim @count() == (old self).count() + count
  claim every at in 0..(old self).count() { @stored(at) == (old self).stored(at) }
  claim every k in 0..count { @stored((old self).count() + k) == other.stored(first + k) }

  for k in 0..3 { @axes[k].extend(other.axes[k], first, count) }
}

pub fn Positions.clear(edit self) {
  claim @count() == 0

  for k in 0..3 { @axes[k].clear() }
}

// The points at these indexes.
pub fn Positions.select(self, indexes: [u32]) -> Positions {
  claim result.count() == indexes.size
  claim every k, at in indexes { result.stored(k) == @stored(at) }

  Positions { axes: [@axes[0].select(indexes), @axes[1].select(indexes), @axes[2].select(indexes)] }
}

pub const lanes = 16

// Sixteen numbers in kilometres, as their digits spell them. `signs` has each one's first byte, and
// `fractions` have eight places.
pub data Decimals { signs: [u32; lanes], wholes: [u32; lanes], fractions: [u32; lanes] }

// Eight bytes can't spell more than this, even if they aren't digits.
pub const most_spelled = 300_000_000

pub spec fn Decimals.is_bounded(self) -> Bool {
  every k in 0..lanes { @wholes[k] <= most_spelled and @fractions[k] <= most_spelled }
}

pub spec fn Decimals.millimetres(self, k: Int) -> Coordinate {
  require 0 <= k < lanes

  size = Int(@wholes[k]) * 1_000_000 + (@fractions[k] + 50) / 100
  if @signs[k] == '-' { -size } else { size }
}

// Replaces sixteen coordinates on one axis.
pub inline fn Positions.store(edit self, axis: Int, at: Size, decimals: Decimals) {
  proved require decimals.is_bounded()
  claim every k in 0..lanes { @axes[axis].exact[at + k] == decimals.millimetres(k) }

  @axes[axis].store(at, decimals)
}

inline fn Axis.store(edit self, at: Size, decimals: Decimals) {
  proved require decimals.is_bounded()
  claim at + lanes <= old @exact.size
    and @exact
      == (old @exact)[..at]
        + range_list(0, lanes).map(k => decimals.millimetres(k))
        + (old @exact)[at + lanes..]

  var rough = [F32(0); lanes], low_bits = [u32(0); lanes]
  for k in 0..lanes {
    invariant every done in 0..k {
      stands_for(rough[done], low_bits[done], decimals.millimetres(done))
    }

    (rough[k], low_bits[k]) = decimals.lane(k)
  }

  @rough[at..at + lanes].copy_from(rough)
  @low_bits[at..at + lanes].copy_from(low_bits)
  @exact = proof_only(
    @exact[..at] + range_list(0, lanes).map(k => decimals.millimetres(k)) + @exact[at + lanes..]
  )
}

inline fn Decimals.lane(self, k: Int) -> (F32, u32) {
  proved require @is_bounded(), 0 <= k < lanes
  claim stands_for(result.0, result.1, @millimetres(k))

  millionths = (@fractions[k] +% 50) / 100
  size = F32(i32.wrap(@wholes[k])).mul_add(1e6, F32(i32.wrap(millionths)))
  bits = @wholes[k] *% 1_000_000 +% millionths
  is_negative = @signs[k] == '-'
  (if is_negative { -size } else { size }, if is_negative { 0 -% bits } else { bits })
}
