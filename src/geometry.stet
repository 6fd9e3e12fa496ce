// Facts about vectors, for the proofs that the estimates keep every close pair. Nothing here runs.
// There are no roots or fractions, so lengths are compared by their squares, and a point between
// two others is multiplied by the instant's `whole`.
import ./approach { AnyInstant, separation }
import ./space { Point, Segment }

pub spec data Vec { x: Int, y: Int, z: Int }

pub spec fn place_of(point: Point) -> Vec { Vec { x: point.x, y: point.y, z: point.z } }

pub spec fn Vec.plus(self, other: Vec) -> Vec {
  Vec { x: @x + other.x, y: @y + other.y, z: @z + other.z }
}

pub spec fn Vec.minus(self, other: Vec) -> Vec {
  Vec { x: @x - other.x, y: @y - other.y, z: @z - other.z }
}

pub spec fn Vec.times(self, factor: Int) -> Vec {
  Vec { x: @x * factor, y: @y * factor, z: @z * factor }
}

pub spec fn Vec.dot(self, other: Vec) -> Int { @x * other.x + @y * other.y + @z * other.z }

// Whether the vector is no longer than `length`.
pub spec fn Vec.is_within(self, length: Int) -> Bool {
  opaque

  length >= 0 and @dot(self) <= length * length
}

// Whether it goes no farther than `most` along any axis.
pub spec fn Vec.is_boxed(self, most: Int) -> Bool {
  -most <= @x <= most and -most <= @y <= most and -most <= @z <= most
}

pub spec fn mix(from: Vec, to: Vec, t: AnyInstant) -> Vec {
  from.times(t.whole - t.elapsed).plus(to.times(t.elapsed))
}

// Whether the line from `from` to `to` is within `range` of zero at this instant.
pub spec fn is_near_at(from: Vec, to: Vec, t: AnyInstant, range: Int) -> Bool {
  t.is_in_step() and range >= 0 and mix(from, to, t).is_within(range * t.whole)
}

pub spec fn meet_at(a: Segment, b: Segment, t: AnyInstant, distance: Int) -> Bool {
  is_near_at(
    place_of(b.from).minus(place_of(a.from)),
    place_of(b.to).minus(place_of(a.to)),
    t,
    distance,
  )
}

pub proof fn meeting(a: Segment, b: Segment, distance: Int) {
  require approach.come_within(a, b, distance), distance >= 0
  claim any t: AnyInstant { meet_at(a, b, t, distance) }

  prove every t: AnyInstant {
    if t.is_in_step()
        and separation(a, b, t.elapsed, t.whole) <= distance * distance * t.whole * t.whole {
      meet_at(a, b, t, distance)
    }
  }
}

pub proof fn smaller_root(a: Int, b: Int) {
  require b >= 0, a * a <= b * b
  claim -b <= a <= b
}

pub proof fn dot_is_bounded(a: Vec, a_length: Int, b: Vec, b_length: Int) {
  require a.is_within(a_length), b.is_within(b_length)
  claim -a_length * b_length <= a.dot(b) <= a_length * b_length

  cross = Vec { x: a.y * b.z - a.z * b.y, y: a.z * b.x - a.x * b.z, z: a.x * b.y - a.y * b.x }
  prove a.dot(b) * a.dot(b) + cross.dot(cross) == a.dot(a) * b.dot(b)
  square_is_positive(cross)
  smaller_root(a.dot(b), a_length * b_length)
}

pub proof fn square_is_positive(a: Vec) { claim a.dot(a) >= 0 }

pub proof fn product_is_bounded(a: Int, most_a: Int, b: Int, most_b: Int) {
  require -most_a <= a <= most_a, -most_b <= b <= most_b
  claim -most_a * most_b <= a * b <= most_a * most_b
}

pub proof fn triangle(a: Vec, a_length: Int, b: Vec, b_length: Int) {
  require a.is_within(a_length), b.is_within(b_length)
  claim a.plus(b).is_within(a_length + b_length), a.minus(b).is_within(a_length + b_length)

  dot_is_bounded(a, a_length, b, b_length)
}

pub proof fn scaled(a: Vec, length: Int, factor: Int) {
  require factor >= 0
  claim if a.is_within(length) { a.times(factor).is_within(length * factor) }
  claim if factor > 0 and a.times(factor).is_within(length * factor) { a.is_within(length) }
}

pub proof fn widened(a: Vec, length: Int, longer: Int) {
  require a.is_within(length), length <= longer
  claim a.is_within(longer)
}

pub proof fn in_box(a: Vec, length: Int) {
  require a.is_within(length)
  claim a.is_boxed(length)
}

// A cube's diagonal is under 9/5 of its side.
pub proof fn box_is_within(a: Vec, fifths: Int) {
  require a.is_boxed(5 * fifths)
  claim a.is_within(9 * fifths)
}

// A line stays in any ball that has both of its ends.
pub proof fn mix_is_within(from: Vec, to: Vec, t: AnyInstant, length: Int) {
  require t.is_in_step(), from.is_within(length), to.is_within(length)
  claim is_near_at(from, to, t, length)

  scaled(from, length, t.whole - t.elapsed)
  scaled(to, length, t.elapsed)
  triangle(
    from.times(t.whole - t.elapsed),
    length * (t.whole - t.elapsed),
    to.times(t.elapsed),
    length * t.elapsed,
  )
}

// The ends of a line are no farther from any of its points than its length.
pub proof fn ends_are_within(from: Vec, to: Vec, t: AnyInstant, range: Int, length: Int) {
  require is_near_at(from, to, t, range), to.minus(from).is_within(length)
  claim from.is_within(range + length), to.is_within(range + length)

  (near, motion, left) = (mix(from, to, t), to.minus(from), t.whole - t.elapsed)
  scaled(motion, length, t.elapsed)
  triangle(near, range * t.whole, motion.times(t.elapsed), length * t.whole)
  scaled(from, range + length, t.whole)

  scaled(motion, length, left)
  triangle(near, range * t.whole, motion.times(left), length * t.whole)
  scaled(to, range + length, t.whole)
}

// The middle of a line is nearer to zero than its ends, but only by so much.
pub proof fn sag(from: Vec, to: Vec, t: AnyInstant, radius: Int) {
  require is_near_at(from, to, t, radius)

  spec motion = to.minus(from)
  claim 4 * min(from.dot(from), to.dot(to)) <= 4 * radius * radius + motion.dot(motion)

  (near, left, least) = (mix(from, to, t), t.whole - t.elapsed, min(from.dot(from), to.dot(to)))
  ends = left * from.dot(from) + t.elapsed * to.dot(to)
  prove near.dot(near) == t.whole * ends - t.elapsed * left * motion.dot(motion)
  sag_in_numbers(ends, least, motion.dot(motion), t.elapsed, t.whole, radius)
}

proof fn sag_in_numbers(ends: Int, least: Int, motion: Int, elapsed: Int, whole: Int, radius: Int) {
  require whole > 0, motion >= 0, ends >= whole * least
  require whole * ends - elapsed * (whole - elapsed) * motion <= radius * whole * radius * whole
  claim 4 * least <= 4 * radius * radius + motion

  prove 4 * elapsed * (whole - elapsed) * motion <= whole * whole * motion
}
