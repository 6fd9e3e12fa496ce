test "every point reads back exactly" (a: Point, b: Point) {
  var positions = Positions {}
  positions.push(a)
  positions.push(b)
  expect positions.point(0) == a and positions.point(1) == b
  expect positions.select([1]).point(0) == b
}
