// Moves the origin into a step's objects, if they're all far from it. The sketches' floats are
// rounded by a part of the distance from the origin, and the allowance for that would otherwise
// outgrow the whole catalog.
import ./approach { AnyInstant, between, come_within, separation }
import ./geometry { place_of }
import ./positions { Positions }
import ./space { Coordinate, Distance, Point, Segment }
import ./tracks { Step }

// Objects are far from the origin if their center is this many times as far from it as from them.
const far_ratio = 64

// This many objects stand for them all.
const most_probes = 15

// A step's points, measured from new origins.
pub data Moved { from: Positions, to: Positions }

pub spec fn Moved.path(self, at: Int) -> Segment {
  Segment { from: @from.stored(at), to: @to.stored(at) }
}

// The new origin moves along with the objects. Returns none if they're few, if the old one is near
// enough, or if a point would be out of range.
pub fn recenter(step: Step, distance: ProofOnly<Distance>) -> Moved? {
  claim if result is some(moved) {
    every j in 0..step.objects.size {
      every i in 0..j {
        come_within(moved.path(i), moved.path(j), distance)
          == come_within(step.path(i), step.path(j), distance)
      }
    }
  }

  count = step.objects.size
  if count <= most_probes { return none }

  start = center_of(step.from, count)
  spread = median(count, at => taxicab_distance(step.from.point(at), start))
  if taxicab_distance(start, Point { x: 0, y: 0, z: 0 }) <= far_ratio * spread { return none }

  end = center_of(step.to, count)
  moved = Moved {
    from: try measured_from(start, step.from, count),
    to: try measured_from(end, step.to, count),
  }

  prove every j in 0..count {
    every i in 0..j {
      come_within(moved.path(i), moved.path(j), distance)
        == come_within(step.path(i), step.path(j), distance)
    }
  } by {
    only_offsets_matter(step.path(i), step.path(j), moved.path(i), moved.path(j), distance)
  }

  moved
}

fn center_of(points: Positions, count: Size) -> Point {
  Point {
    x: median(count, at => points.point(at).x),
    y: median(count, at => points.point(at).y),
    z: median(count, at => points.point(at).z),
  }
}

// The median of a few of the values, so a stray doesn't affect it.
fn median(count: Size, value: fn(Int) -> Int) -> Int {
  var values = [0; most_probes]
  for k in 0..most_probes { values[k] = value(k * count / most_probes) }
  values.sort()
  values[most_probes / 2]
}

fn taxicab_distance(a: Point, b: Point) -> Int {
  (a.x - b.x).abs() + (a.y - b.y).abs() + (a.z - b.z).abs()
}

fn measured_from(origin: Point, points: Positions, count: Size) -> Positions? {
  claim if result is some(moved) {
    every at in 0..count {
      place_of(moved.stored(at)) == place_of(points.stored(at)).minus(place_of(origin))
    }
  }

  var moved = Positions.new()
  for at in 0..count {
    invariant moved.count() == at
    invariant every done in 0..at {
      place_of(moved.stored(done)) == place_of(points.stored(done)).minus(place_of(origin))
    }

    point = points.point(at)
    moved.push(Point {
      x: try Coordinate.of(point.x - origin.x),
      y: try Coordinate.of(point.y - origin.y),
      z: try Coordinate.of(point.z - origin.z),
    })
  }

  moved
}

proof fn only_offsets_matter(a: Segment, b: Segment, c: Segment, d: Segment, distance: Int) {
  require place_of(a.from).minus(place_of(b.from)) == place_of(c.from).minus(place_of(d.from))
  require place_of(a.to).minus(place_of(b.to)) == place_of(c.to).minus(place_of(d.to))
  claim come_within(a, b, distance) == come_within(c, d, distance)

  prove every t: AnyInstant {
    separation(a, b, t.elapsed, t.whole) == separation(c, d, t.elapsed, t.whole)
  } by {
    // Each separation depends on the pair's offsets alone.
    between_is_linear(a, b, t)
    between_is_linear(c, d, t)
  }
}

proof fn between_is_linear(a: Segment, b: Segment, t: AnyInstant) {
  spec x = between(a.from.x - b.from.x, a.to.x - b.to.x, t.elapsed, t.whole)
  spec y = between(a.from.y - b.from.y, a.to.y - b.to.y, t.elapsed, t.whole)
  spec z = between(a.from.z - b.from.z, a.to.z - b.to.z, t.elapsed, t.whole)
  claim separation(a, b, t.elapsed, t.whole) == x * x + y * y + z * z
}
