import random
import tasks
import ./approach { Approach }
import ./examples { OwnedStep, fleet_in }
import ./space { Point, Segment }

// Two segments that come within range, by their indexes. `first` is the lower.
data Hit { first: u32, second: u32, approach: Approach }

fn Search.suspects(edit self, step: Step, settings: Settings) -> List<Suspect> {
  @fill_shortlist(step, settings)
  @shortlist.pairs
}

fn find_hits(segments: [Segment], settings: Settings, edit search: Search) -> List<Hit> {
  owned = OwnedStep.of(segments)
  hits = search.suspects(owned.step(), settings).filter_map(pair => {
    (first, second) = (min(pair.first, pair.second), max(pair.first, pair.second))
    found = try approach.close_pass(segments[first], segments[second], settings.distance)
    Hit { first, second, approach: found }
  })

  hits.sorted_by(hit => (hit.first, hit.second))
}

// The plain version, with no cells and no estimate.
fn compare_every_pair(segments: [Segment], distance: Distance) -> List<Hit> {
  var hits = List<Hit>()
  for first in 0..segments.size {
    for second in first + 1..segments.size {
      if approach.close_pass(segments[first], segments[second], distance) is some(found) {
        hits.push(Hit { first: u32(first), second: u32(second), approach: found })
      }
    }
  }

  hits
}

// A point on a lattice of 41 by 41 by 41, so that ties and grazing passes are common.
fn lattice_point(edit rng: random.Rng, unit: Int) -> Point {
  x = (rng.below(41) - 20) * unit
  y = (rng.below(41) - 20) * unit
  z = (rng.below(41) - 20) * unit
  Point { x, y, z }
}

table Extent  | unit: Int {
  millimetres | 1
  kilometres  | 1_000_000
  all_space   | 499_999_999_999_999
}

test "the hits are those of comparing every pair, whatever the cell size" (
  seed: u32,
  extent: Extent,
  range: u8,
  cell: u8?,
) {
  var rng = random.new(seed), search = Search.new()
  distance = Int(range) % 12 * extent.unit
  settings = Settings { distance, cell_size: cell.map(n => Distance(Int(n) * extent.unit / 13)) }

  // One table serves steps of different sizes, so anything left over from the last would show.
  for _ in 0..3 {
    var segments = List<Segment>()
    for _ in 0..rng.below(20) {
      from = lattice_point(edit rng, extent.unit)
      to = if rng.chance(0.2) { from } else { lattice_point(edit rng, extent.unit) }
      segments.push(Segment { from, to })
    }

    expect find_hits(segments, settings, edit search) == compare_every_pair(segments, distance)
  }
}

test "the hits are those of comparing every pair, for any segments and settings" (
  segments: [Segment; 4],
  settings: Settings,
) {
  var search = Search.new()
  expect find_hits(segments, settings, edit search)
    == compare_every_pair(segments, settings.distance)
      .filter(hit => hit.first < (settings.fleet?.tracks.size else 4))
}

test "with a fleet, the hits are those that have one of its objects, however it's sifted" (
  seed: u32,
  extent: Extent,
) {
  var rng = random.new(seed), search = Search.new()
  for _ in 0..3 {
    // Most are slow, so that they're told apart by their sketches, and a few cross everything.
    segments = List.filled_by(rng.below(70), _ => {
      (from, to) = (lattice_point(edit rng, extent.unit), lattice_point(edit rng, extent.unit))
      Segment {
        from,
        to: if rng.chance(0.05) {
          to
        } else {
          Point { ..from, x: from.x + to.x / 20 - from.x / 20 }
        },
      }
    })

    (size, distance) = (rng.below(segments.size + 1), rng.below(12) * extent.unit)
    cell_size = if rng.chance(0.5) { none } else { Distance(rng.below(20) * extent.unit) }
    expected = compare_every_pair(segments, distance).filter(hit => hit.first < size)
    for small_fleet_ratio in [u8(0), 255] {
      settings = Settings { ..with_fleet(size, distance, cell_size), small_fleet_ratio }
      expect find_hits(segments, settings, edit search) == expected
    }
  }
}

test "the estimate keeps a collision between the longest paths" (seed: u32) {
  var rng = random.new(seed)
  [x, y, z, u, v, w] = List.filled_by(
    6,
    _ => rng.between(1 - space.limit, space.limit - 1) / 2,
  ) else {
    panic("there are six")
  }

  // Both pass through the origin, a third of the way through the step.
  a = Segment { from: Point { x, y, z }, to: Point { x: -2 * x, y: -2 * y, z: -2 * z } }
  b = Segment { from: Point { x: u, y: v, z: w }, to: Point { x: -2 * u, y: -2 * v, z: -2 * w } }
  var search = Search.new()
  expect find_hits([a, b], Settings { distance: 0, cell_size: none }, edit search).size == 1
}

// Two segments that come exactly `7 * unit` apart, at a sample or between. Their offset then is
// along (2, 3, 6), and their relative motion is at right angles to that.
fn grazing_pair(far: Int, long: Int, unit: Int, edit rng: random.Rng) -> List<Segment> {
  at = List.filled_by(3, _ => rng.between(-far, far))
  drift = List.filled_by(3, _ => rng.between(-long, long))
  (p, q) = (rng.between(-long, long), rng.between(-long, long))
  (offset, motion) = ([2 * unit, 3 * unit, 6 * unit], [3 * p, 2 * q - 2 * p, -q])
  (turn, moment) = (rng.below(3), rng.below(5))
  [0, 1].map(side => {
    ends = [-moment, 4 - moment].map(t => {
      c = [0, 1, 2].map(k => at[k] + side * offset[k] + t * (drift[k] + (2 * side - 1) * motion[k]))
      Point { x: c[turn], y: c[(turn + 1) % 3], z: c[(turn + 2) % 3] }
    })

    Segment { from: ends[0], to: ends[1] }
  })
}

test "pairs that just reach the range are kept, in a crowd with far and fast strays" (seed: u32) {
  var rng = random.new(seed), segments = List<Segment>(), search = Search.new()
  far_bits = 1 + rng.below(50)
  (long, unit) =
    (1 << rng.below(min(far_bits, 47)), rng.below(1 << rng.below(max(far_bits - 4, 1))))
  count = 1 + rng.below(1 << rng.below(9))
  for _ in 0..count {
    own_far = 1 << (if rng.chance(0.03) { rng.below(51) } else { far_bits })
    own_long = if rng.chance(0.02) { 1 << rng.below(47) } else { long }
    segments.append(grazing_pair(own_far, own_long, unit, edit rng))
  }

  owned = OwnedStep.of(segments)
  cell_size = if rng.chance(0.5) { none } else { Distance(1 << rng.below(53)) }
  found = search.suspects(owned.step(), Settings { distance: 7 * unit, cell_size })
  expect found.count(pair => pair.first / 2 == pair.second / 2) == count
}

// Two objects fly straight at each other along an axis, and stop `miss` apart. If that's negative,
// they've passed. No pair with paths this long can start farther apart and still meet.
fn head_on(stop: [Int; 3], axis: Int, length: Int, miss: Int) -> List<Segment> {
  [(-length, 0), (miss + length, miss)].map(((from, to)) => {
    ends = [from, to].map(along => {
      c = [0, 1, 2].map(k => stop[k] + Int(k == axis) * along)
      Point { x: c[0], y: c[1], z: c[2] }
    })

    Segment { from: ends[0], to: ends[1] }
  })
}

test "the fastest pair is kept, though its offset is the largest that a sketch holds" (seed: u32) {
  var rng = random.new(seed), search = Search.new()
  for _ in 0..50 {
    bits = 1 + rng.below(51)
    (length, distance) = (rng.below(1 << bits), rng.below(1 << rng.below(bits + 1)))
    far = 1 << rng.below(min(bits + 10, 52))
    stop = [rng.between(-far, far), rng.between(-far, far), rng.between(-far, far)]
    miss = if rng.chance(0.3) { distance } else { -(length >> rng.below(10)) }
    var segments = head_on(stop, rng.below(3), length, miss)
    if rng.chance(0.5) {
      segments = segments.map(path => Segment { from: path.to, to: path.from })
    }

    expect find_hits(segments, Settings { distance, cell_size: none }, edit search).size == 1
  }
}

test "every pair is kept in a bucket that's too large to sweep at once" {
  // They all have one cell and one level, and each is only near the one that's 700 places on.
  segments = List.filled_by(1400, i => {
    from = Point { x: 1_000_000_000, y: i % 700 * 1000, z: i / 700 * 10 }
    Segment { from, to: Point { ..from, x: from.x + 500 } }
  })

  var search = Search.new()
  hits = find_hits(segments, Settings { distance: 10, cell_size: 1 << 40 }, edit search)
  expect hits.map(hit => (Int(hit.first), Int(hit.second)))
    == List.filled_by(700, i => (i, i + 700))
}

test "only objects that share a cell are compared" {
  var segments = List<Segment>()
  for i in 0..1000 {
    from = Point { x: i % 25 * 1000 + 100, y: i / 25 % 20 * 1000 + 100, z: i / 500 * 1000 + 100 }
    segments.push(Segment { from, to: Point { ..from, x: from.x + 300 } })
  }

  segments.push(segments[7])
  owned = OwnedStep.of(segments)
  var search = Search.new(), compared = Set<List<u32>>()
  search.fill_shortlist(owned.step(), Settings { distance: 10, cell_size: 1000 })
  indexes = u32(1) << search.table.index_bits
  for entries in search.table.entries().chunks_by(entry => entry / indexes) {
    if entries.size > 1 { compared.add(entries.map(entry => entry % indexes)) }
  }

  expect compared.keys() == [[7, 1000]]
}

// Objects that fly side by side, `spacing` apart, with the first at `corner`. The last flies with
// the first, and they're the only two that meet within a distance under `spacing`.
fn formation(count: Int, corner: Int, spacing: Int, length: Int) -> List<Segment> {
  List.filled_by(count, i => {
    place = i % (count - 1)
    from = Point {
      x: corner + place % 12 * spacing,
      y: place / 12 % 12 * spacing,
      z: place / 144 * spacing,
    }

    Segment { from, to: Point { ..from, y: from.y + length } }
  })
}

// That's under 15 bytes for each pair of 1,500 objects.
const little_memory = tasks.Limits { memory: 16 << 20 }

fn count_in_little_memory(segments: [Segment], settings: Settings) -> Int {
  tasks.isolated(limits: little_memory, () => {
    var search = Search.new()
    passes = search.passes(OwnedStep.of(segments).step(), settings)
    passes.whole.size + passes.joinable.size
  })
}

test "a crowd takes little memory, if it's far from the origin or one sample is far out" {
  far = each(0, 5_000_000_000_000_000)
  var segments = formation(1500, 7_000_000_000 + far, 10_000_000, 400_000_000)
  if far == 0 { segments[0].to.x = -9_999_999_999_000_000 }
  expect count_in_little_memory(segments, Settings { distance: 1_000_000, cell_size: none }) == 1
}

fn any_size(bits: Int, edit rng: random.Rng) -> Int { rng.below(1 << rng.below(bits + 1)) }

test "any crowd with few passes takes little memory, whatever its scales and cells" (seed: u32) {
  var rng = random.new(seed)
  (distance, length) = (any_size(30, edit rng), any_size(40, edit rng))
  spacing = distance + 1 + any_size(30, edit rng)

  // Two formations are any way apart. Below them are a few strays, which go any way along x.
  var segments = formation(750, any_size(53, edit rng), spacing, length)
    + formation(750, -12 * spacing - any_size(53, edit rng), spacing, length)
  for stray in 0..rng.below(4) {
    from = Point { x: 0, y: 0, z: -(stray + 1) * spacing }
    segments.push(Segment { from, to: Point { ..from, x: any_size(53, edit rng) } })
  }

  cell_size = if rng.chance(0.5) { none } else { Distance(any_size(53, edit rng)) }
  expect count_in_little_memory(segments, Settings { distance, cell_size }) == 2
}

// The most times that one segment is in one bucket. It's compared with the others there that often.
fn most_repeats(segments: [Segment], settings: Settings) -> Int {
  var search = Search.new()
  search.fill_shortlist(OwnedStep.of(segments).step(), settings)
  search.table.entries().sorted().chunks_by(entry => entry).map(same => same.size).max() else 0
}

test "a segment that crosses a great many cells isn't in a bucket over and over" {
  var segments = formation(1500, 7_000_000_000, 10_000_000, 400_000_000)

  // Along this line, the cells' hashes keep coming back to the same few.
  segments[0].to = Point { x: -9_000_000_000_000_000, y: 360_000_000_000_000, z: 0 }
  expect most_repeats(segments, Settings { distance: 1_000_000, cell_size: 500_000_000 }) == 1
}

test "no segment is in a bucket over and over, whatever its length and the cells" (seed: u32) {
  var rng = random.new(seed)
  segments = List.filled_by(2 + rng.below(40), _ => {
    from = lattice_point(edit rng, any_size(48, edit rng))
    Segment { from, to: lattice_point(edit rng, any_size(48, edit rng)) }
  })

  // A small table may have several of one block's eight cells in a bucket.
  settings = Settings { distance: any_size(53, edit rng), cell_size: any_size(53, edit rng) }
  expect most_repeats(segments, settings) <= 8
}

// How many pairs of entries share a bucket, when a step has been screened.
fn pairs_in_buckets(segments: [Segment], distance: Distance) -> Int {
  var search = Search.new()
  _ = search.passes(OwnedStep.of(segments).step(), Settings { distance, cell_size: none })
  buckets = search.table.entries().chunks_by(entry => entry >> search.table.index_bits)
  buckets.sum(bucket => bucket.size * (bucket.size - 1) / 2)
}

// A thousand objects in a box of this width, each of which crosses up to a fiftieth of it.
fn swarm(corner: [Int], width: Int, edit rng: random.Rng) -> List<Segment> {
  List.filled_by(1000, _ => {
    from = corner.map(low => low + rng.below(width))
    to = from.map(start => start + rng.below(width / 50))
    Segment {
      from: Point { x: from[0], y: from[1], z: from[2] },
      to: Point { x: to[0], y: to[1], z: to[2] },
    }
  })
}

test "the cells spare most pairs of a catalog that's far from the origin" {
  var rng = random.new(1)
  segments = swarm([5_000_000_000_000_000, 0, 0], 14_000_000_000, edit rng)
  expect pairs_in_buckets(segments, 5_000_000) < 20_000
}

test "the cells spare most pairs of a swarm of any size, wherever it is" (seed: u32) {
  var rng = random.new(seed)
  width = (1 << 16) + any_size(50, edit rng)
  corner = [0, 1, 2].map(_ => any_size(52, edit rng) * (2 * rng.below(2) - 1))
  expect pairs_in_buckets(swarm(corner, width, edit rng), rng.below(width / 200)) < 20_000
}

test "the origin stays if a point would be out of range from the new one" {
  var segments = formation(100, 9_000_000_000_000_000, 10_000_000, 400_000_000)
  segments[0].to.x = -9_000_000_000_000_000
  expect count_in_little_memory(segments, Settings { distance: 1_000_000, cell_size: none }) == 1
}

test "with a fleet, only the pairs with one of its objects have passes" {
  here = Point { x: 0, y: 0, z: 0 }
  owned = OwnedStep.of(List.filled(4, Segment { from: here, to: here }))
  two = fleet_in("time,object,x,y,z\n0,a,0,0,0\n0,b,0,0,0\n")
  var search = Search.new()
  found =
    search.passes(owned.step(), Settings { distance: 1, cell_size: none, fleet: Frozen.of(two) })
  expect found.joinable.map(pass => (pass.pair.lower, pass.pair.higher)).sorted()
    == [(0, 1), (0, 2), (0, 3), (1, 2), (1, 3)]
}

// The step's first `size` objects are the fleet's.
fn with_fleet(size: Int, distance: Distance, cell_size: Distance? = none) -> Settings {
  samples = List.filled_by(size, object => "0,n{object},0,0,0\n").join("")
  Settings { distance, cell_size, fleet: Frozen.of(fleet_in("time,object,x,y,z\n" + samples)) }
}

test "one fleet object takes little memory, though a crowd is parked at the origin" {
  parked = Point { x: 0, y: 0, z: 0 }
  var segments = formation(2, 7_000_000_000, 0, 400_000_000)
  segments.grow_by(1500, Segment { from: parked, to: parked })
  expect count_in_little_memory(segments, with_fleet(1, 5_000_000)) == 1
}

test "a fleet of any size takes little memory, however crowded the catalog is" (seed: u32) {
  var rng = random.new(seed)
  (distance, length) = (any_size(40, edit rng), any_size(40, edit rng))
  (size, spacing) = (2 + any_size(9, edit rng), distance + 1 + any_size(30, edit rng))

  // The crowd is just out of the fleet's range, or any way from it.
  crowd_spacing = any_size(40, edit rng) % (distance + 1)
  segments = formation(size, 0, spacing, length)
    + formation(1500, -12 * crowd_spacing - spacing - any_size(53, edit rng), crowd_spacing, length)

  cell_size = if rng.chance(0.5) { none } else { Distance(any_size(53, edit rng)) }
  expect count_in_little_memory(segments, with_fleet(size, distance, cell_size)) == 1
}

test "a fleet inside a crowd meets each of its objects once, though that takes many lots" {
  here = Point { x: 1_000_000, y: 1_000_000, z: 1_000_000 }
  owned = OwnedStep.of(List.filled(700, Segment { from: here, to: here }))
  settings = Settings { ..with_fleet(250, 1, 1 << 40), small_fleet_ratio: each(u8(0), 255) }
  var search = Search.new()
  found = search.suspects(owned.step(), settings)
  expect found.size == 250 * 249 / 2 + 250 * 450
  expect found.all(pair => min(pair.first, pair.second) < 250)
}
