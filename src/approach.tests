fn path(from: [Int; 3], to: [Int; 3]) -> Segment {
  Segment {
    from: Point { x: from[0], y: from[1], z: from[2] },
    to: Point { x: to[0], y: to[1], z: to[2] },
  }
}

const at_rest = path([0, 0, 0], [0, 0, 0])

test "a pass between two distant samples is caught" {
  fast = path([-1_000_000, 3, 4], [3_000_000, 3, 4])
  pass = try close_pass(fast, at_rest, 5)
  expect pass.at.elapsed * 4 == pass.at.whole
  expect close_pass(fast, at_rest, 4) is none
}

test "paths that cross at different times are no pass" {
  expect close_pass(path([-10, 0, 0], [90, 0, 0]), path([0, -90, 0], [0, 10, 0]), 50) is none
}

test "objects that part, close in or keep their distance are closest at a sample" {
  expect close_pass(path([1, 0, 0], [9, 0, 0]), at_rest, 1)?.at.elapsed == 0
  expect close_pass(path([9, 0, 0], [1, 0, 0]), at_rest, 1)?.at == Instant { elapsed: 1, whole: 1 }
  expect close_pass(path([1, 0, 0], [1, 9, 0]), path([0, 0, 0], [0, 9, 0]), 1)?.at.elapsed == 0
}

test "one millimetre decides, even across all of space" {
  far = space.limit - 1
  a = path([-far, -far, 7], [far, far, 7])
  b = path([far, far, 0], [-far, -far, 0])
  expect close_pass(a, b, 7) is not none
  expect close_pass(a, b, 6) is none
}

test "the range includes its edge" {
  expect is_within(Point { x: 2, y: 3, z: 6 }, at_rest.from, 7)
  expect not is_within(Point { x: 2, y: 3, z: 7 }, at_rest.from, 7)
}

test "the miss and the time are rounded to the nearest" {
  pass = try close_pass(path([-1, 1, 1], [2, 1, 1]), at_rest, 9)
  expect pass.miss() == 1  // It's 1.41.
  expect pass.at.time(-100, 0) == -67
  expect pass.at.time(0, 200) == 67
  expect close_pass(path([-1, 2, 2], [2, 2, 2]), at_rest, 9)?.miss() == 3  // It's 2.83.
}

test "the longest step and the longest paths don't overflow" {
  far = space.limit - 1
  pass = try close_pass(
    path([-far, -far, far], [far, far, far]),
    path([far, far, 0], [-far, -far, 0]),
    far,
  )
  expect pass.miss() == far
  expect pass.at.time(-far, far) == 0
}
