// Reduces each of a step's segments to 20 bytes, which say where to file it and roughly where it
// goes. This works in floats, 16 segments at a time, and every rounding errs toward keeping a pair.
import ./approach { AnyInstant, come_within }
import ./estimates { Limits }
import ./geometry { Vec, is_near_at, mix, place_of }
import ./grid { Cell, Grid }
import ./positions { Positions, is_near }
import ./rounding { norm, squared }
import ./space { Coordinate, Distance, Point, Segment }
import ./tracks { Step }

part proofs/sketch_ends, proofs/sketch_levels, proofs/sketch_cells, proofs/sketch_step

const lanes = 16

// What's allowed for rounding, as a part of a segment's greatest distance from the origin, or of
// its square. It's 32 roundings' worth, and the proofs need most of that.
const allowance: F32 = 1.0 / 524_288.0

// Two tame segments that come within range are never more units apart than this, so their offset
// fits in 16 bits.
const most_units_apart = 32_000

// A tame segment is within this many units of the origin, so its coordinates are off by under 2.5
// units and an offset by under `offset_error`.
const most_units_out: F32 = 4_000_000.0
const offset_error = 9

// Nor is it more than this many times as long as the mean.
const most_mean_lengths: F32 = 16.0

// A segment's start and end on each axis, in units and modulo 2^16, and then its lowest and highest
// level. A level is a range of distances from the origin, and the highest is that of the padding.
//
// A segment that isn't tame has no use for the first six, and its lowest level is `wild`.
pub type Sketch = [i16; 8]

pub const end_field = 3
pub const lowest_field = 6
pub const highest_field = 7
pub const wild = 0

// Where to file a segment whose padded box fits in a block of 2 by 2 by 2 cells.
pub type Place { bits: u32 }

pub const nowhere = Place { bits: 0 }
pub const most_levels = 4096

pub inline fn Place.level(self) -> Int { Int(@bits & 0xfff) }

// Only the low 16 bits are the hash's.
pub inline fn Place.lowest_hash(self) -> u32 { @bits >> 12 }

// A bit for each axis on which the box is in two cells, or `too_long` or more if it doesn't fit.
pub inline fn Place.shape(self) -> Int { Int(@bits >> 28) }

pub const too_long = 8

pub spec fn Place.has_cell(self, cell: Cell) -> Bool {
  any bit in 0..8 {
    bit & @shape() == bit
      and u16.wrap(@lowest_hash() +% grid.corner(bit).hash()) == u16.wrap(cell.hash())
  }
}

// Unless it's too long, the place has every cell that the segment sweeps.
pub spec fn Place.covers(self, cells: Grid, segment: Segment) -> Bool {
  opaque

  @shape() >= too_long or every cell: Cell { not cells.sweeps(segment, cell) or @has_cell(cell) }
}

type Length = Int where 0 <= it <= 10 * space.limit

// The longest segments and the greatest distance need a little over half of this.
type Unit = Int where 1 <= it <= 8_000_000_000_000

// How one step is measured. The unit and the lengths are in millimetres.
pub type Scale {
  pub readonly grid: Grid,
  pub readonly levels: Int where 2 <= it <= most_levels,
  pub readonly distance: Distance,
  tame_length: Length,
  unit: Unit,
  per_level: F32 where 0.0 <= it <= 4096.0,
}
  claim 2 * @tame_length + @distance <= 32_000 * @unit
  claim @distance <= 2 * @grid.padding <= @distance + 1

pub fn Scale.of(step: Step, distance: Distance, cell_size: Distance?) -> Scale {
  require step.objects.size > 0
  claim result.distance == distance

  (mean, longest) = lengths(step)
  radius = typical_radius(step)
  tame_length = whole(min(longest, mean * most_mean_lengths)) + 1
  levels = min(step.objects.size + 1, most_levels)
  Scale {
    grid: Grid.new(whole(mean), distance, cell_size),
    levels,
    distance,
    tame_length,
    unit: max((2 * tame_length + distance) / most_units_apart, whole(2.0 * radius / most_units_out))
      + 1,
    per_level: F32(levels) / (2.0 * radius),
  }
}

fn whole(length: F32) -> Length { length.to_int() else panic("it's a length") }

inline fn Scale.per_unit(self) -> F32 { 1.0 / F32(@unit) }

// A pair of segments that are this many units long can't overflow 16 bits.
fn Scale.fits(self, longest: Int) -> Bool {
  0 <= longest <= 20_000 and 2 * longest * @unit + @distance <= 32_020 * @unit
}

// `longest` is the greatest length of a tame segment, in units.
fn Scale.limits(self, longest: Int) -> Limits {
  require @fits(longest)
  claim never panics

  Limits { range: @distance.ceil_div(@unit) + offset_error, motion: 2 * (longest + offset_error) }
}

// The median distance from the origin of a few of the objects.
fn typical_radius(step: Step) -> F32 {
  count = min(step.objects.size / 16 + 1, 15)
  var squares = [F32(0); 15]
  for k in 0..count {
    for axis in step.from.axes {
      squares[k] += axis.rough[k * step.objects.size / count].powi(2)
    }
  }

  squares[..count].sort_by(square => square)
  squares[count / 2].sqrt() + 1.0
}

// The mean and the greatest length of the segments, where a length is the sum over the three axes.
simd fn lengths(step: Step) -> (F32, F32) {
  var total = zeros, longest = zeros
  columns = Columns.of(step)
  for at in 0..columns.count by lanes {
    Group { from, to } = columns.group(at)
    var length = zeros
    for axis in 0..3 {
      for k in 0..lanes {
        length[k] += (to[axis][k] - from[axis][k]).abs() + to[axis][k].abs() * allowance
      }
    }

    for k in 0..lanes {
      total[k] += length[k]
      longest[k] = larger(longest[k], length[k])
    }
  }

  (total.sum() / F32(step.objects.size), greatest(longest))
}

// All that the table and the sieve rely on, to keep every close pair.
pub spec fn is_drawn(
  step: Step,
  scale: Scale,
  sketches: [Sketch],
  places: [Place],
  limits: Limits,
) -> Bool {
  count = step.objects.size
  count <= sketches.size
    and count <= places.size
    and (every at in 0..count {
      places[at].level() == sketches[at][lowest_field]
        and places[at].level() < scale.levels
        and places[at].covers(scale.grid, step.path(at))
    })
    and every i in 0..count {
      every j in 0..count {
        if come_within(step.path(i), step.path(j), scale.distance) {
          may_meet(sketches[i], sketches[j], limits)
        }
      }
    }
}

pub spec fn may_meet(a: Sketch, b: Sketch, limits: Limits) -> Bool {
  b[lowest_field] <= a[highest_field]
    and (a[lowest_field] == wild or b[lowest_field] == wild or limits.are_met(a, b))
}

// Writes each segment's sketch and place at its index, and returns the limits for the sieve.
pub simd fn draw(
  step: Step,
  scale: Scale,
  edit sketches: List<Sketch>,
  edit places: List<Place>,
) -> Limits {
  claim is_drawn(step, scale, sketches, places, result)

  count = step.objects.size
  sketches.grow_to(1 << (count + lanes).bit_width(), [0; 8])
  places.grow_to(count + lanes, nowhere)
  columns = Columns.of(step)
  var longest = zeros
  for group in 0..count.ceil_div(lanes) {
    invariant every at in 0..min(group * lanes, count) {
      scale.has_drawn(columns.chord(at), sketches[at], places[at], longest[at % lanes])
    }

    at = group * lanes
    for k in 0..4 { sketches.prefetch(at + 8 * lanes + 4 * k) }
    scale.draw_group(
      columns.group(at),
      edit sketches[at..at + lanes],
      edit places[at..at + lanes],
      edit longest,
    )
  }

  longest_square = greatest(longest)
  proof length_is_bounded(scale, longest_square)
  proof all_are_drawn(step, scale, columns, sketches, places, longest_square)
  scale.limits(scale.length_in_units(longest_square))
}

// `longest` keeps the squared length of the longest tame chord in each lane.
inline fn Scale.draw_group(
  self,
  group: Group,
  edit sketches: [Sketch],
  edit places: [Place],
  edit longest: Strip,
) {
  require sketches.size == lanes, places.size == lanes
  proved require every k in 0..lanes { @is_tame_square(longest[k]) }
  claim every k in 0..lanes {
    @is_tame_square(longest[k])
      and (old longest)[k] <= longest[k]
      and @has_drawn(group.chord(k), sketches[k], places[k], longest[k])
  }

  var fields = [[i16(0); lanes]; 8]
  for k in 0..lanes {
    invariant every done in 0..k {
      @is_tame_square(longest[done])
        and (old longest)[done] <= longest[done]
        and @has_drawn(group.chord(done), column(fields, done), places[done], longest[done])
    }

    chord = group.chord(k)
    places[k] = @place(chord)
    sketch = @sketch(chord)
    for field in 0..8 { fields[field][k] = sketch[field] }
    longest[k] = @longer(longest[k], chord)
  }

  for k in 0..lanes { sketches[k] = column(fields, k) }
}

inline fn column(fields: [[i16; lanes]; 8], k: Int) -> Sketch {
  [
    fields[0][k],
    fields[1][k],
    fields[2][k],
    fields[3][k],
    fields[4][k],
    fields[5][k],
    fields[6][k],
    fields[7][k],
  ]
}

inline fn Scale.longer(self, longest: F32, chord: Chord) -> F32 {
  proved require @is_tame_square(longest)
  claim @is_tame_square(result) and longest <= result
  claim if @is_tame(chord) { chord.length_square() <= result }

  larger(if @is_tame(chord) { chord.length_square() } else { 0.0 }, longest)
}

// A segment, in floats.
data Chord { from: [F32; 3], to: [F32; 3] }

inline fn Chord.length_square(self) -> F32 {
  square(@to[0] - @from[0], @to[1] - @from[1], @to[2] - @from[2])
}

inline fn radius_square(point: [F32; 3]) -> F32 { square(point[0], point[1], point[2]) }

inline fn Chord.outer_square(self) -> F32 { larger(radius_square(@from), radius_square(@to)) }

// A chord is nearer to the origin in its middle than at its ends.
inline fn Chord.inner_square(self) -> F32 {
  smaller(radius_square(@from), radius_square(@to))
    - 0.25 * @length_square()
    - allowance * @outer_square()
}

inline fn Scale.sketch(self, chord: Chord) -> Sketch {
  [
    @units(chord.from[0]),
    @units(chord.from[1]),
    @units(chord.from[2]),
    @units(chord.to[0]),
    @units(chord.to[1]),
    @units(chord.to[2]),
    i16.wrap(@lowest_level(chord)),
    i16.wrap(@highest_level(chord)),
  ]
}

inline fn Scale.is_tame(self, chord: Chord) -> Bool {
  (length, radius) = (F32(@tame_length), most_units_out * F32(@unit))
  (chord.length_square() <= length * length) & (chord.outer_square().sqrt() <= radius)
}

inline fn Scale.lowest_level(self, chord: Chord) -> u32 {
  level = @level(larger(chord.inner_square(), 0.0).sqrt())
  if @is_tame(chord) { level } else { wild }
}

inline fn Scale.highest_level(self, chord: Chord) -> u32 {
  @level(widened_radius(chord.outer_square().sqrt(), @distance))
}

// The proofs measure radii in whole millimetres, which the extra three allow for.
inline fn widened_radius(radius: F32, distance: Distance) -> F32 {
  (radius + F32(distance + 3)) * (1.0 + allowance)
}

// No tame segment is longer than this, if none of their chords is. The ends' rounding accounts for
// four of the extra units.
inline fn Scale.length_in_units(self, length_square: F32) -> Int {
  (length_square.sqrt() * @per_unit()).to_int_clamped(0, 1 << 24) + 6
}

inline fn Scale.place(self, chord: Chord) -> Place {
  (padding, per_cell) = (padding_for(chord.outer_square().sqrt(), @distance), 1.0 / F32(@grid.size))
  Place.of(
    @lowest_level(chord),
    Side.of(chord.from[0], chord.to[0], padding, per_cell),
    Side.of(chord.from[1], chord.to[1], padding, per_cell),
    Side.of(chord.from[2], chord.to[2], padding, per_cell),
  )
}

// It's more than the grid's padding, which is half the distance rounded up.
inline fn padding_for(radius: F32, distance: Distance) -> F32 {
  F32(distance + 2) * (0.5 + allowance) + radius * allowance
}

// The cells that a padded chord's box takes along one axis.
data Side { low: i32, high: i32 }

// The bounds below have to be exact as floats, or the vector code would use doubles.
const farthest_cell = 1 << 23

// The bounds are staggered, so that a side that's cut off at either of them is too long.
inline fn Side.of(from: F32, to: F32, padding: F32, per_cell: F32) -> Side {
  Side {
    low: i32(
      ((smaller(from, to) - padding) * per_cell).floor()
        .to_int_clamped(-farthest_cell, farthest_cell - 2)
    ),
    high: i32(
      ((larger(from, to) + padding) * per_cell).ceil()
          .to_int_clamped(3 - farthest_cell, farthest_cell + 1)
        - 1
    ),
  }
}

inline fn Side.shape(self, axis: Int) -> u32 {
  (if @high > @low { u32(1) << axis } else { 0 })
    | (if @high -% @low >= 2 { u32(too_long) } else { 0 })
}

inline fn Place.of(level: u32, x: Side, y: Side, z: Side) -> Place {
  hash = Cell { x: x.low, y: y.low, z: z.low }.hash()
  Place { bits: level | ((hash & 0xffff) << 12) | ((x.shape(0) | y.shape(1) | z.shape(2)) << 28) }
}

// The top level takes all that's beyond twice the typical radius.
inline fn Scale.level(self, radius: F32) -> u32 {
  min(u32((radius * @per_level).to_int_clamped(wild + 1, most_levels)), u32(@levels - 1))
}

// Only a wild segment reaches these bounds.
inline fn Scale.units(self, coordinate: F32) -> i16 {
  i16.wrap((coordinate * @per_unit()).to_int_clamped(-(1 << 24), 1 << 24))
}

type Strip = [F32; lanes]
type Points = [Strip; 3]

const zeros = [F32(0); lanes]

// Sixteen chords.
data Group { from: Points, to: Points }

inline fn Group.chord(self, k: Int) -> Chord {
  Chord { from: [@from[0][k], @from[1][k], @from[2][k]], to: [@to[0][k], @to[1][k], @to[2][k]] }
}

// The floats of a step's segments.
data Columns { count: Size, from: Floats, to: Floats }
data Floats { x: [F32], y: [F32], z: [F32] }

inline fn Columns.of(step: Step) -> Columns {
  claim result.count == step.objects.size and result.stand_for(step)

  count = step.objects.size
  Columns { count, from: Floats.of(step.from, count), to: Floats.of(step.to, count) }
}

inline fn Floats.of(positions: Positions, count: Size) -> Floats {
  claim every at in 0..count { is_rough(result.spot(at), positions.stored(at)) }

  Floats {
    x: positions.axes[0].rough[..count],
    y: positions.axes[1].rough[..count],
    z: positions.axes[2].rough[..count],
  }
}

// The chords from index `at` on. The last group is filled up with zeros.
inline fn Columns.group(self, at: Size) -> Group {
  claim every k in 0..min(lanes, @count - at) { identical(result.chord(k), @chord(at + k)) }

  if at + lanes <= @count { @first_of(at, lanes) } else { @first_of(at, @count - at) }
}

inline fn Columns.first_of(self, at: Size, count: Int) -> Group {
  Group { from: @from.points(at, count), to: @to.points(at, count) }
}

inline fn Floats.points(self, at: Size, count: Int) -> Points {
  [strip_of(@x, at, count), strip_of(@y, at, count), strip_of(@z, at, count)]
}

inline fn strip_of(floats: [F32], at: Size, count: Int) -> Strip {
  claim every k in 0..count {
    k < lanes and at + k < floats.size and identical(result[k], floats[at + k])
  }

  floats.prefetch(at + 16 * lanes)
  var strip = zeros
  for k in 0..count { strip[k] = floats[at + k] }
  strip
}

inline fn greatest(strip: Strip) -> F32 {
  claim any k in 0..lanes { identical(result, strip[k]) }
  claim if every k in 0..lanes { 0.0 <= strip[k] } {
    every k in 0..lanes { strip[k] <= result }
  }

  var most = strip[0]
  for k in 1..lanes { most = larger(most, strip[k]) }

  most
}

pub inline fn square(x: F32, y: F32, z: F32) -> F32 { x.mul_add(x, y.mul_add(y, z * z)) }

// These take one instruction, where `min` and `max` take three to allow for a NaN.
pub inline fn smaller(a: F32, b: F32) -> F32 {
  if a < b { a } else { b }
}

pub inline fn larger(a: F32, b: F32) -> F32 {
  if a > b { a } else { b }
}
