// A quick estimate that spares most pairs in a cell the exact test. It works in 32-bit floats, on
// eight pairs at once, and errs only by keeping a pair that's slightly out of range.
import ./cell_table { CellTable }
import ./space { Distance, Segment }

const lanes = 8

// Let M be the sum of two segments' largest coordinates. All the roundings here together move their
// miss distance by less than 50 M / 2^24, and this allows for 128 M / 2^24.
const rounding_allowance: F32 = 1.0 / 131_072.0

// A segment's start, its motion, and its half of the distance with the allowance for rounding.
data Rough { x: F32, y: F32, z: F32, dx: F32, dy: F32, dz: F32, radius: F32 }

// The same for eight segments, a field to a vector.
type Row = [F32; lanes]
data Group { x: Row, y: Row, z: Row, dx: Row, dy: Row, dz: Row, radius: Row }

const zeros = [F32(0); lanes]

const empty_group = Group {
  x: zeros,
  y: zeros,
  z: zeros,
  dx: zeros,
  dy: zeros,
  dz: zeros,
  radius: zeros,
}

// Returns the pairs that share a cell and may come within `distance`, once for each cell that they
// share. The lower index is in the high half of each number, and the higher one in the low half.
pub simd fn suspects(table: CellTable, segments: [Segment], distance: Distance) -> List<u64> {
  roughs = segments.map(segment => Rough.of(segment, distance))
  var found = List<u64>(), groups = List<Group>()
  table.each_shared_cell(entries => {
    groups.grow_to(entries.size.ceil_div(lanes), empty_group)
    for at, entry in entries { groups[at / lanes].set(at % lanes, roughs[entry.segment()]) }

    // Each segment is compared with those before it in the cell.
    for at in 1..entries.size {
      later = entries[at].segment()
      for start in 0..at by lanes {
        var mask = groups[start / lanes].near(roughs[later]) & ((1 << min(at - start, lanes)) - 1)
        while mask != 0 {
          earlier = entries[start + mask.trailing_zeros()].segment()

          // One segment can be here twice, if two of its cells have the same hash.
          if earlier != later { found.push((u64(earlier) << 32) | later) }
          mask &= mask - 1
        }
      }
    }
  })

  found
}

inline fn Rough.of(segment: Segment, distance: Distance) -> Rough {
  Segment { from, to } = segment
  largest_from = max(from.x.abs(), max(from.y.abs(), from.z.abs()))
  largest_to = max(to.x.abs(), max(to.y.abs(), to.z.abs()))
  Rough {
    x: F32(from.x),
    y: F32(from.y),
    z: F32(from.z),
    dx: F32(to.x - from.x),
    dy: F32(to.y - from.y),
    dz: F32(to.z - from.z),
    radius: F32(distance) * 0.5 + F32(max(largest_from, largest_to)) * rounding_allowance,
  }
}

inline fn Group.set(edit self, lane: Int, rough: Rough) {
  @x[lane] = rough.x
  @y[lane] = rough.y
  @z[lane] = rough.z
  @dx[lane] = rough.dx
  @dy[lane] = rough.dy
  @dz[lane] = rough.dz
  @radius[lane] = rough.radius
}

// Returns a bit for each of the group's segments that may come close to `other`.
inline fn Group.near(self, other: Rough) -> u32 {
  var mask: u32 = 0
  for k in 0..lanes {
    (x, y, z) = (@x[k] - other.x, @y[k] - other.y, @z[k] - other.z)
    (dx, dy, dz) = (@dx[k] - other.dx, @dy[k] - other.dy, @dz[k] - other.dz)

    // Motion is a whole number of millimetres, so this `max` only matters when there's none.
    speed_squared = max(dx * dx + dy * dy + dz * dz, 1.0)
    moment = min(max(-(x * dx + y * dy + z * dz) / speed_squared, 0.0), 1.0)
    (miss_x, miss_y, miss_z) = (x + dx * moment, y + dy * moment, z + dz * moment)
    reach = @radius[k] + other.radius
    is_near = miss_x * miss_x + miss_y * miss_y + miss_z * miss_z <= reach * reach
    mask |= if is_near { u32(1) << k } else { 0 }
  }

  mask
}
