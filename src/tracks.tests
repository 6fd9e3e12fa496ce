fn on_axis(x: Int) -> Point { Point { x, y: 0, z: 0 } }
fn segment(from: Int, to: Int) -> Segment { Segment { from: on_axis(from), to: on_axis(to) } }

// Each row is a time, a name and an x.
fn steps_of(rows: [(Int, Str, Int)]) -> List<Step> {
  var tracks = Tracks.new(), steps = List<Step>()
  for (time, name, x) in rows {
    tracks.add(Sample { time, name, position: on_axis(x) }, edit steps)
  }

  tracks.finish(edit steps)
  steps
}

test "objects may come in any order, appear late and stop early" {
  rows = [(0, "a", 1), (0, "b", 2), (5, "c", 3), (5, "b", 4), (5, "a", 5), (7, "a", 6), (7, "c", 7)]
  expect steps_of(rows) == [
    Step { start: 0, end: 5, objects: [1, 0], segments: [segment(2, 4), segment(1, 5)] },
    Step { start: 5, end: 7, objects: [0, 2], segments: [segment(5, 6), segment(3, 7)] },
  ]
}

test "it takes two times to make a step" {
  expect steps_of([]) == []
  expect steps_of([(0, "a", 1), (0, "b", 1)]) == []
}

test "samples that make no track are refused" {
  expect steps_of([(1, "a", 0), (0, "b", 0)]) fails :out_of_order
  expect steps_of([(0, "a", 0), (0, "a", 0)]) fails BadSample.repeated("a")
  expect steps_of([(0, "a", 0), (1, "a", 0), (1, "a", 0)]) fails BadSample.repeated("a")
  expect steps_of([(0, "a", 0), (1, "b", 0), (2, "a", 0)]) fails BadSample.gap("a", 1)
  expect steps_of([(0, each("", "\"a\"", "a\u{1b}"), 0)]) fails :bad_name
}

test "objects with one sample are known" {
  var tracks = Tracks.new(), steps = List<Step>()
  for (time, name) in [(0, "a"), (0, "b"), (1, "b"), (1, "c")] {
    tracks.add(Sample { time, name, position: on_axis(0) }, edit steps)
  }

  expect [0, 1, 2].map(object => tracks.has_path(object)) == [false, true, false]
  expect [0, 1, 2].map(object => tracks.appears_late(object)) == [false, false, true]
}
