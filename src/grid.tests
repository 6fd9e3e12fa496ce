import ./space { Point }

fn Grid.cells(self, segment: Segment) -> List<Cell> {
  var cells = List<Cell>()
  var blocks = @blocks(segment)
  while blocks.next() is some(Block { low, fresh }) {
    for bit in 0..8 {
      if (fresh >> bit) & 1 == 1 {
        cells.push(Cell { x: low.x + bit % 2, y: low.y + bit / 2 % 2, z: low.z + bit / 4 })
      }
    }
  }

  cells
}

// Expects each cell once, and among them those of the padding's corners at 65 points on the path.
fn expect_covered(segment: Segment, distance: Distance, size: Distance?) {
  grid = Grid.new(longest_side(segment), distance, size)
  listed = grid.cells(segment)
  cells = Set.of(listed)
  expect cells.size == listed.size

  Segment { from, to } = segment
  for k in 0..=64 {
    for corner in 0..8 {
      expect cells.has(Cell {
        x: grid.cell_number(padded(from.x, to.x, k, distance, corner % 2)),
        y: grid.cell_number(padded(from.y, to.y, k, distance, corner / 2 % 2)),
        z: grid.cell_number(padded(from.z, to.z, k, distance, corner / 4)),
      })
    }
  }
}

// The point k/64 of the way along, plus or minus half the distance, rounded down.
fn padded(from: Int, to: Int, k: Int, distance: Int, side: Int) -> Int {
  Int((i128(from) * (64 - k) + i128(to) * k + i128(distance) * (64 * side - 32)).floor_div(64))
}

test "a short path is filed once under each cell that it sweeps" (
  from: [i8; 3],
  to: [i8; 3],
  distance: u8,
  size: u8?,
) {
  segment = Segment {
    from: Point { x: from[0], y: from[1], z: from[2] },
    to: Point { x: to[0], y: to[1], z: to[2] },
  }

  expect_covered(segment, distance % 16, size.map(n => Distance(n % 64)))
}

test "a path of any size is filed once under each cell that it sweeps" (
  segment: Segment,
  distance: Distance,
  size: Distance?,
) {
  expect_covered(segment, distance, size)
}

test "tiny cells can't make the longest path fill memory" {
  far = space.limit - 1
  segment = Segment {
    from: Point { x: -far, y: far, z: -far },
    to: Point { x: far, y: -far, z: far },
  }

  expect Grid.new(longest_side(segment), 0, 1).piece_count(segment) <= max_mean_pieces
  expect_covered(segment, each(0, 1, far), each(1, far))
}

test "a long diagonal takes the cells along it, and not its whole box" {
  segment = Segment { from: Point { x: 0, y: 0, z: 0 }, to: Point { x: 2000, y: 2000, z: 2000 } }
  expect 20 <= Grid.new(longest_side(segment), 2, 100).cells(segment).size <= 8 * 21
}
