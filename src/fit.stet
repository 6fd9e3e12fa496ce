// Fits one object's position at a time between its samples. The arithmetic is exact, so only the
// answer is rounded.
import big { Integer }
import ./space { Coordinate, Point, Time }

part proofs/fit

const each_side = 4

// A sample of one object.
pub data Knot { time: Time, position: Point }

// One object's samples, in order of time.
pub type Track { pub readonly knots: List<Knot> = [] }
  claim every j in 0..@knots.size {
    every i in 0..j { @knots[i].time < @knots[j].time }
  }

// A fitted coordinate is 1e10 km or more in size.
pub data TooLarge {}

pub fn Track.new() -> Track { Track {} }

pub fn Track.push(edit self, knot: Knot) {
  require @knots.is_empty() or @knots[@knots.size - 1].time < knot.time
  claim @knots == old @knots + [knot]

  @knots.push(knot)
}

// Whether the time is from the first sample to the last.
pub spec fn Track.covers(self, time: Time) -> Bool {
  not @knots.is_empty() and @knots[0].time <= time <= @knots[@knots.size - 1].time
}

pub fn Track.position_at(self, time: Time) -> Point? {
  claim if succeeds { (result is not none) == @covers(time) } else { @covers(time) }
  claim every knot in @knots {
    if knot.time == time { succeeds and result == knot.position }
  }

  claim every next in 1..@knots.size {
    if @knots[next - 1].time < time < @knots[next].time {
      nearby = knots_around(@knots, next)
      if succeeds {
        result is some(point) and is_fit(nearby, time, point)
      } else {
        is_too_large(nearby, time)
      }
    }
  }

  earlier = @knots.partition_point(knot => knot.time < time)
  next = try @knots.get(earlier)
  if next.time == time { return next.position }
  if earlier == 0 { return none }

  through(nearest_knots(@knots, earlier), time) else fail TooLarge {}
}

// The knots to fit through, at a time that comes after `earlier` of them.
fn nearest_knots(knots: [Knot], earlier: Size) -> [Knot] {
  claim result == knots_around(knots, earlier)

  count = min(knots.size, 2 * each_side)
  knots[(earlier - each_side).clamp(0, knots.size - count)..][..count]
}

// Lagrange's form of the polynomial through the knots. Each adds a fraction to every coordinate,
// and the sums are kept over one denominator. Returns none if a coordinate is too large.
fn through(knots: [Knot], time: Time) -> Point? {
  claim if result is some(point) { is_fit(knots, time, point) } else { is_too_large(knots, time) }

  var x = Integer.from_int(0), y = Integer.from_int(0), z = Integer.from_int(0)
  var denominator = Integer.from_int(1)
  for at, knot in knots {
    invariant denominator.value() == denominator_of(knots, at)
    invariant x.value() == numerator_of(knots, 0, time, at)
    invariant y.value() == numerator_of(knots, 1, time, at)
    invariant z.value() == numerator_of(knots, 2, time, at)

    above = offsets_product(knots, at, time).mul(denominator)
    below = offsets_product(knots, at, knot.time)
    x = x.mul(below).add(above.mul_int(knot.position.x))
    y = y.mul(below).add(above.mul_int(knot.position.y))
    z = z.mul(below).add(above.mul_int(knot.position.z))
    denominator = denominator.mul(below)
  }

  Point {
    x: try rounded(x, denominator),
    y: try rounded(y, denominator),
    z: try rounded(z, denominator),
  }
}

// The product of how far `time` is past each knot but one.
fn offsets_product(knots: [Knot], left_out: Int, time: Time) -> Integer {
  claim result.value() == product_of(knots, left_out, time, knots.size)

  // Factors gather in an Int for as long as they fit, which spares big numbers half of the work.
  var product = Integer.from_int(1), gathered = 1
  for at, knot in knots {
    // Between them, the two have every factor so far.
    invariant product.value() * gathered == product_of(knots, left_out, time, at)

    if at == left_out { continue }
    offset = time - knot.time
    if gathered.checked_mul(offset) is some(more) {
      gathered = more
    } else {
      (product, gathered) = (product.mul_int(gathered), offset)
    }
  }

  product.mul_int(gathered)
}

fn rounded(numerator: Integer, denominator: Integer) -> Coordinate? {
  claim if result is some(nearest) {
    rounds_to(numerator.value(), denominator.value(), nearest)
  } else {
    rounds_too_far(numerator.value(), denominator.value())
  }

  nearest = numerator.div_rounded(denominator, :half_up) else panic("the knots' times differ")
  Coordinate.of(try nearest.to_int())
}
