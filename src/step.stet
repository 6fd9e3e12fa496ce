// Finds the close passes in one time step.
import ./approach { Approach }
import ./cell_table { CellTable }
import ./grid { Grid }
import ./space { Distance, Point, Segment }

pub data Settings { distance: Distance, cell_size: Distance? }

// Two segments that come within range, by their indexes. `first` is the lower.
pub data Hit { first: u32, second: u32, approach: Approach }

// Returns each close pair once, in order. The table is only working space.
pub fn find_hits(segments: [Segment], settings: Settings, edit table: CellTable) -> List<Hit> {
  table.fill(Grid.for_step(segments, settings.distance, settings.cell_size), segments)

  var suspects = List<u64>()
  table.each_pair((first, second) => {
    if may_be_close(segments[first], segments[second], settings.distance) {
      suspects.push((u64(first) << 32) | second)
    }
  })

  // A pair turns up once for each cell that it shares.
  suspects.sort()
  suspects.dedup()
  suspects.filter_map(pair => {
    (first, second) = (u32(pair >> 32), u32.wrap(pair))
    found = try approach.close_pass(segments[first], segments[second], settings.distance)
    Hit { first, second, approach: found }
  })
}

// In millimetres. The vectors in `may_be_close` are shorter than 7e16, and its few dozen roundings
// of 1 part in 9e15 move the estimate by less than 300.
const rounding_margin = 1000.0

// A quick estimate that spares most pairs the exact test. It's only false for pairs out of range.
inline fn may_be_close(a: Segment, b: Segment, distance: Distance) -> Bool {
  start = offset(a.from, b.from)
  motion = offset(a.to, b.to).plus(start, -1.0)

  // Motion is a whole number of millimetres, so the `max` only matters when there's none.
  moment = (-start.dot(motion) / max(motion.dot(motion), 1.0)).clamp(0.0, 1.0)
  miss = start.plus(motion, moment)
  reach = F64(distance) + rounding_margin
  miss.dot(miss) <= reach * reach
}

data Vector { x: F64, y: F64, z: F64 }

inline fn offset(a: Point, b: Point) -> Vector {
  Vector { x: F64(a.x - b.x), y: F64(a.y - b.y), z: F64(a.z - b.z) }
}

inline fn Vector.plus(self, other: Vector, times: F64) -> Vector {
  Vector { x: @x + other.x * times, y: @y + other.y * times, z: @z + other.z * times }
}

inline fn Vector.dot(self, other: Vector) -> F64 { @x * other.x + @y * other.y + @z * other.z }
