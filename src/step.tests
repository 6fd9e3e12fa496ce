import random
import ./space { Point }

// The plain version, with no cells and no estimate.
fn compare_every_pair(segments: [Segment], distance: Distance) -> List<Hit> {
  var hits = List<Hit>()
  for first in 0..segments.size {
    for second in first + 1..segments.size {
      if approach.close_pass(segments[first], segments[second], distance) is some(found) {
        hits.push(Hit { first: u32(first), second: u32(second), approach: found })
      }
    }
  }

  hits
}

// A point on a lattice of 41 by 41 by 41, so that ties and grazing passes are common.
fn lattice_point(edit rng: random.Rng, unit: Int) -> Point {
  x = (rng.below(41) - 20) * unit
  y = (rng.below(41) - 20) * unit
  z = (rng.below(41) - 20) * unit
  Point { x, y, z }
}

table Scale   | unit: Int {
  millimetres | 1
  kilometres  | 1_000_000
  all_space   | 499_999_999_999_999
}

test "the hits are those of comparing every pair, whatever the cell size" (
  seed: u32,
  scale: Scale,
  range: u8,
  cell: u8?,
) {
  var rng = random.new(seed), table = CellTable.new()
  distance = Int(range) % 12 * scale.unit
  settings = Settings { distance, cell_size: cell.map(n => Distance(Int(n) * scale.unit / 13)) }

  // One table serves steps of different sizes, so anything left over from the last would show.
  for _ in 0..3 {
    var segments = List<Segment>()
    for _ in 0..rng.below(20) {
      from = lattice_point(edit rng, scale.unit)
      to = if rng.chance(0.2) { from } else { lattice_point(edit rng, scale.unit) }
      segments.push(Segment { from, to })
    }

    expect find_hits(segments, settings, edit table) == compare_every_pair(segments, distance)
  }
}

test "the same holds for any segments and settings" (segments: [Segment; 4], settings: Settings) {
  var table = CellTable.new()
  expect find_hits(segments, settings, edit table)
    == compare_every_pair(segments, settings.distance)
}

test "the estimate keeps a collision between the longest paths" (seed: u32) {
  var rng = random.new(seed)
  [x, y, z, u, v, w] = List.filled_by(
    6,
    _ => rng.between(1 - space.limit, space.limit - 1) / 2,
  ) else {
    panic("there are six")
  }

  // Both pass through the origin, a third of the way through the step.
  a = Segment { from: Point { x, y, z }, to: Point { x: -2 * x, y: -2 * y, z: -2 * z } }
  b = Segment { from: Point { x: u, y: v, z: w }, to: Point { x: -2 * u, y: -2 * v, z: -2 * w } }
  var table = CellTable.new()
  expect find_hits([a, b], Settings { distance: 0, cell_size: none }, edit table).size == 1
}

test "only objects that share a cell are compared" {
  var segments = List<Segment>()
  for i in 0..1000 {
    from = Point { x: i % 10 * 1000, y: i / 10 % 10 * 1000, z: i / 100 * 1000 }
    segments.push(Segment { from, to: Point { ..from, x: from.x + 300 } })
  }

  segments.push(segments[7])
  var table = CellTable.new(), compared = Set<List<u32>>()
  table.fill(Grid.new(300, 10, 100), segments)
  table.each_shared_cell(entries => compared.add(entries.map(entry => entry.segment())))
  expect compared.keys() == [[7, 1000]]
}
