// Reads a batch of lines that have the same time. Their coordinates are read side by side, if
// they're the usual kind: a sign and digits that take up to eight bytes, a point, and up to eight
// more digits.
import masks
import ./names { Names, window_size }
import ./positions { Decimals, Positions, lanes }
import ./space { Point }

const most_lines = 128

const longest_prefix = 32

// A line is only taken if the block has this many bytes from its start, as that many may be read:
// its time, its name, its coordinates, and a word that starts after their window.
const lookahead = longest_prefix + 2 * window_size + 9

// For each line, `words` has eight bytes that start with x's whole part, eight that end with its
// fraction, and the same for y and z. `marks` says where each of those parts ends. `unread` has a
// bit for each line whose coordinates aren't the usual kind.
pub type Batch {
  pub readonly count: Int where 0 <= it <= most_lines = 0,
  pub readonly positions: Positions,
  starts: [Size; most_lines + 1] = [0; most_lines + 1],
  words: [[u64; most_lines]; 6] = [[0; most_lines]; 6],
  marks: [[u8; most_lines]; 6] = [[0; most_lines]; 6],
  unread: [u16; most_lines / lanes] = [0; most_lines / lanes],
}

pub fn Batch.new() -> Batch {
  var batch = Batch { positions: Positions.new() }
  for _ in 0..most_lines { batch.positions.push(Point { x: 0, y: 0, z: 0 }) }
  batch
}

// Where a line starts in the block. Line `count` is the first that wasn't taken.
pub fn Batch.start(self, line: Int) -> Size { @starts[line] }

// The first line from `from` on whose coordinates aren't in `positions`, or else `count`.
pub fn Batch.next_unread(self, from: Size) -> Size {
  var line = from
  while line < @count {
    later = @unread[line / lanes] >> (line % lanes)
    if later != 0 { return min(line + later.trailing_zeros(), @count) }
    line = (line + 1).round_up(lanes)
  }

  @count
}

// Takes lines from `start` on, for as long as each has the first one's prefix, which is its time
// and a comma, and then the name of the next of these objects.
pub simd fn Batch.scan_expected(
  edit self,
  block: [u8],
  start: Size,
  prefix_size: Size,
  names: Names,
  objects: [u32],
) {
  lookup = names.lookup()
  @cut_lines(
    block,
    start,
    prefix_size,
    objects.size,
    (line, text) => lookup.field_size(objects[line], text),
  )
  @read_numbers()
}

// The same, for lines with any names.
pub simd fn Batch.scan_any(edit self, block: [u8], start: Size, prefix_size: Size) {
  @cut_lines(block, start, prefix_size, most_lines, (_, text) => {
    comma = bytes_that_are(',', text).trailing_zeros()
    if comma < bytes_that_are('\n', text).trailing_zeros() { comma + 1 } else { none }
  })

  @read_numbers()
}

// `name_field` gets a line's number and the window after its prefix. It returns the size of the
// name and its comma, or none to stop before that line.
inline fn Batch.cut_lines(
  edit self,
  block: [u8],
  first: Size,
  prefix_size: Size,
  most: Size,
  name_field: fn(Int, [u8]) -> names.FieldSize?,
) {
  var line = 0, start = first
  last_start = block.size - lookahead
  if prefix_size <= longest_prefix and 9 <= first <= last_start {
    var prefix = [u8(0); longest_prefix]
    for k in 0..longest_prefix { prefix[k] = block[first + k] }
    in_prefix = u32((1 << prefix_size) - 1)

    count = min(most, most_lines)
    while line < count and start <= last_start {
      // The bytes just before the coordinates are read too, and this shows that they exist.
      invariant start >= 9

      block.prefetch(start + 512)
      text = block[start..start + longest_prefix]
      if ~masks.bitmask_x32(k => text[k] == prefix[k]) & in_prefix != 0 { break }

      name_at = start + prefix_size
      numbers_at = name_at + (name_field(line, block[name_at..name_at + window_size]) else break)
      newlines = bytes_that_are('\n', block[numbers_at..numbers_at + window_size])
      if newlines == 0 { break }

      @starts[line] = start
      start = numbers_at + newlines.trailing_zeros() + 1
      @cut_numbers(
        line,
        block[numbers_at - 9..numbers_at + window_size + 9],
        newlines.trailing_zeros(),
      )
      line += 1
    }
  }

  @count = line
  @starts[line] = start
}

// The coordinates start 9 bytes into `text`, and take `size` bytes with any carriage return.
inline fn Batch.cut_numbers(edit self, line: Int, text: [u8], size: Int) {
  var commas = bytes_that_are(',', text[9..9 + window_size])
  var points = bytes_that_are('.', text[9..9 + window_size])
  var start = 0
  for axis in 0..3 {
    end = if axis < 2 { commas.trailing_zeros() } else { size - Int(text[size + 8] == '\r') }

    @marks[2 * axis][line] = u8(points.trailing_zeros())
    @words[2 * axis][line] = text.load_le64(start + 9)
    @marks[2 * axis + 1][line] = u8(end)
    @words[2 * axis + 1][line] = text.load_le64(end + 1)
    (commas, points) = (masks.clear_first_set_bit(commas), masks.clear_first_set_bit(points))
    start = end + 1
  }
}

inline fn bytes_that_are(wanted: u8, text: [u8]) -> u64 {
  require text.size == window_size

  var bytes = [u8(0); window_size]
  for k in 0..window_size { bytes[k] = text[k] }
  masks.bitmask_x64(k => bytes[k] == wanted)
}

const each_byte: u64 = 0x0101_0101_0101_0101

simd fn Batch.read_numbers(edit self) {
  for group in 0..@count.ceil_div(lanes) {
    at = group * lanes

    // `spare` is the number of bytes in a word that aren't its part's.
    var spare = [[u8(0); lanes]; 6], most_spare = [u8(0); lanes]
    for part in 0..6 {
      for k in 0..lanes {
        start = if part == 0 { 0 } else { @marks[part - 1][at + k] +% 1 }
        spare[part][k] = start +% 8 -% @marks[part][at + k]
        most_spare[k] = max(most_spare[k], spare[part][k])
      }
    }

    var faults = [u64(0); lanes]
    for axis in 0..3 {
      var wholes = [u8(0); 8 * lanes], fractions = [u8(0); 8 * lanes], signs = [u32(0); lanes]
      for k in 0..lanes {
        first = @words[2 * axis][at + k]
        unsigned = if first & 0xff == '-' { first +% ('0' - '-') } else { first }
        whole = (unsigned ^ ('0' * each_byte)) <<% Int((u64(spare[2 * axis][k]) << 3) & 63)
        fraction = (@words[2 * axis + 1][at + k] ^ ('0' * each_byte))
          >> Int((u64(spare[2 * axis + 1][k]) << 3) & 63)
        faults[k] |= over_nine(whole) | over_nine(fraction)
        wholes.store_le64(8 * k, whole)
        fractions.store_le64(8 * k, fraction)
      }

      for k in 0..lanes { signs[k] = u32.wrap(@words[2 * axis][at + k]) & 0xff }
      decimals = Decimals { signs, wholes: values_of(wholes), fractions: values_of(fractions) }
      @positions.store(axis, at, decimals)
    }

    @unread[group] = masks.bitmask_x16(k => faults[k] & (0x80 * each_byte) != 0)
      | masks.bitmask_x16(k => most_spare[k] > 7)
  }
}

// Sets the top bit of the first byte that's over 9, and of none if there's no such byte.
inline fn over_nine(bytes: u64) -> u64 { bytes | (bytes +% (0x80 - 10) * each_byte) }

type Strip = [u32; lanes]

// The number that each eight digits spell, found by joining neighbors three times.
inline fn values_of(digits: [u8; 8 * lanes]) -> Strip {
  claim every value in result { value <= positions.most_spelled }

  var pairs = [i16(0); 4 * lanes], fours = [i32(0); 2 * lanes]
  var narrow = [i16(0); 2 * lanes], values = [u32(0); lanes]
  for k in 0..4 * lanes {
    pairs[k] = i16((digits.load_le16(2 * k) *% (10 * 256 + 1)) >> 8)
  }

  for k in 0..2 * lanes { fours[k] = i32(pairs[2 * k]) * 100 + i32(pairs[2 * k + 1]) }
  for k in 0..2 * lanes { narrow[k] = i16.wrap(fours[k]) }
  for k in 0..lanes {
    values[k] = u32.wrap(i32(narrow[2 * k]) * 10_000 + i32(narrow[2 * k + 1]))
  }

  values
}
