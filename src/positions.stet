// A list of points, stored for vector code.
import ./space { Coordinate, Point }

// A coordinate is kept as a float, which is all that most of the work needs, and as its low 32
// bits, which make the float exact again. The float has to be off by under 2^31, and by at most one
// part in 2^22.
pub data Axis { rough: List<F32> = [], low_bits: List<u32> = [] }

pub data Positions { axes: [Axis; 3] = [Axis {}, Axis {}, Axis {}] }

inline fn Axis.exact(self, at: Int) -> Coordinate {
  near = @rough[at].to_int() else panic("it's near a coordinate")
  near + i32.wrap(@low_bits[at] -% u32.wrap(near))
}

inline fn Axis.push(edit self, coordinate: Coordinate) {
  @rough.push(F32(coordinate))
  @low_bits.push(u32.wrap(coordinate))
}

pub inline fn Positions.point(self, at: Int) -> Point {
  Point { x: @axes[0].exact(at), y: @axes[1].exact(at), z: @axes[2].exact(at) }
}

pub inline fn Positions.prefetch(self, at: Int) {
  for k in 0..3 {
    @axes[k].rough.prefetch(at)
    @axes[k].low_bits.prefetch(at)
  }
}

pub fn Positions.push(edit self, point: Point) {
  @axes[0].push(point.x)
  @axes[1].push(point.y)
  @axes[2].push(point.z)
}

// Adds `count` of the other's points, from index `first` on.
pub fn Positions.extend(edit self, other: Positions, first: Size, count: Size) {
  for k, edit axis in @axes {
    axis.rough.extend(other.axes[k].rough[first..first + count])
    axis.low_bits.extend(other.axes[k].low_bits[first..first + count])
  }
}

pub fn Positions.clear(edit self) {
  for edit axis in @axes {
    axis.rough.clear()
    axis.low_bits.clear()
  }
}

// The points at these indexes.
pub fn Positions.select(self, indexes: [u32]) -> Positions {
  var chosen = Positions {}
  for k, axis in @axes {
    chosen.axes[k] = Axis {
      rough: indexes.map(at => axis.rough[at]),
      low_bits: indexes.map(at => axis.low_bits[at]),
    }
  }

  chosen
}
