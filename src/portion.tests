import ./space { Point }

fn along_x(from: Int, to: Int, y: Int) -> Segment {
  Segment { from: Point { x: from, y, z: 0 }, to: Point { x: to, y, z: 0 } }
}

const at_rest = along_x(0, 0, 0)

// The time and the miss, in a step from 0 to 100.
fn closest_between(
  first: Elapsed,
  last: Elapsed,
  path: Segment,
  distance: Distance,
) -> (Int, Int)? {
  pass = try Portion { first, last, whole: 100 }.close_pass(path, at_rest, distance)
  (pass.at.time(0, 100), pass.miss())
}

test "the closest moment is the step's, or else the portion's nearer end" {
  path = along_x(-50, 50, 3)
  expect closest_between(10, 90, path, 5) == (50, 3)
  expect closest_between(54, 90, path, 5) == (54, 5)
  expect closest_between(10, 46, path, 5) == (46, 5)
  expect closest_between(46, 46, path, 5) == (46, 5)
}

test "a pass that's only in range outside the portion doesn't count" {
  expect closest_between(55, 100, along_x(-50, 50, 3), 5) is none
  expect closest_between(0, 45, along_x(-50, 50, 3), 5) is none
}

test "objects that keep their distance are closest at the portion's start" {
  expect closest_between(20, 70, along_x(4, 4, 3), 5) == (20, 5)
}

test "a position at the portion's end isn't rounded" {
  // After a hundredth of the step, they're 5.01 apart.
  expect closest_between(1, 100, along_x(5, 6, 0), 5) is none
  expect closest_between(1, 100, along_x(5, 6, 0), 6) == (1, 5)
}

test "the longest step and the longest paths don't overflow" {
  far = space.limit - 1
  (a, b) = (along_x(-far, far, 0), along_x(far, -far, 0))
  later = Portion { first: far + far / 3, last: 2 * far, whole: 2 * far }
  pass = try later.close_pass(a, b, far)
  expect pass.miss() == far / 3 * 2
  expect pass.at.time(-far, far) == far / 3
  expect later.close_pass(a, b, far / 3 * 2 - 1) is none
}
