fn on_axis(x: Int) -> Point { Point { x, y: 0, z: 0 } }
fn segment(from: Int, to: Int) -> Segment { Segment { from: on_axis(from), to: on_axis(to) } }

data Moves { start: Time, end: Time, objects: List<u32>, segments: List<Segment> }

fn Step.moves(self) -> Moves {
  segments = List.filled_by(@objects.size, at => @segment(at))
  Moves { start: @start, end: @end, objects: @objects, segments }
}

// Each row is a time, a name and an x.
fn follow(rows: [(Int, Str, Int)]) -> (List<Moves>, Roster) {
  var tracks = Tracks.new(), steps = List<Moves>()
  for (time, name, x) in rows {
    tracks.advance_to(time, step => steps.push(step.moves()))
    tracks.add(name, on_axis(x))
  }

  (roster, _) = tracks.finish(step => steps.push(step.moves()))
  (steps, roster)
}

fn steps_of(rows: [(Int, Str, Int)]) -> List<Moves> { follow(rows).0 }

test "objects may come in any order, appear late and stop early" {
  rows = [(0, "a", 1), (0, "b", 2), (5, "c", 3), (5, "b", 4), (5, "a", 5), (7, "a", 6), (7, "c", 7)]
  expect steps_of(rows) == [
    Moves { start: 0, end: 5, objects: [1, 0], segments: [segment(2, 4), segment(1, 5)] },
    Moves { start: 5, end: 7, objects: [0, 2], segments: [segment(5, 6), segment(3, 7)] },
  ]
}

test "it takes two times to make a step" {
  expect steps_of([]) == []
  expect steps_of([(0, "a", 1), (0, "b", 1)]) == []
}

test "samples that make no track are refused" {
  expect steps_of([(1, "a", 0), (0, "b", 0)]) fails :out_of_order
  expect steps_of([(0, "a", 0), (0, "a", 0)]) fails BadSample.repeated("a")
  expect steps_of([(0, "a", 0), (1, "a", 0), (1, "a", 0)]) fails BadSample.repeated("a")
  expect steps_of([(0, "a", 0), (1, "b", 0), (2, "a", 0)]) fails BadSample.skipped_time("a", 1)
  expect steps_of([(0, each("", "\"a\"", "a\u{1b}"), 0)]) fails :bad_name
}

test "objects with one sample are known" {
  (_, roster) = follow([(0, "a", 0), (0, "b", 0), (1, "b", 0), (1, "c", 0)])
  expect roster.has_path == [false, true, false]
  expect roster.first_count == 2
}
