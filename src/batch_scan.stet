// Reads the coordinates of many lines side by side, if they're the usual kind: a sign and digits
// that take up to eight bytes, a point, and up to eight more digits. Other lines are left to
// `quick_scan`.
import masks
import ./names { Names, window_size }
import ./positions { Axis, Positions }

const lanes = 16
const most_lines = 128

// A line's coordinates are looked for in its last 64 bytes, and these many around them are read
// too.
const margin_before = 16
const margin_after = 8

// For each line, `words` has eight bytes that start with x's whole part, eight that end with its
// fraction, and the same for y and z. `marks` has eight bytes too. The first six say how many bytes
// follow the comma or point that comes before each of those parts.
pub type Batch {
  pub readonly count: Int where 0 <= it <= most_lines = 0,
  pub readonly positions: Positions,
  starts: [Int; most_lines + 66] = [0; most_lines + 66],
  name_ends: [Int; most_lines] = [0; most_lines],
  words: [[u64; most_lines]; 6] = [[0; most_lines]; 6],
  marks: [u8; 8 * most_lines] = [0; 8 * most_lines],
}

pub fn Batch.new() -> Batch {
  axis = Axis { rough: List.filled(most_lines, 0.0), low_bits: List.filled(most_lines, 0) }
  Batch { positions: Positions { axes: [axis, axis, axis] } }
}

// Reads the next lines, from `start` on. It leaves any that end near the end of the block.
pub fn Batch.scan(edit self, block: [u8], start: Size) {
  @find_lines(block, start)
  @cut_numbers(block)
  @read_numbers()
}

// Where a line starts in the block. Line `count` is the first that wasn't read.
pub fn Batch.start(self, line: Int) -> Size { @starts[line] }

// All that comes before a line's coordinates and their comma, if they were read.
pub fn Batch.head(self, block: [u8], line: Int) -> [u8]? {
  from block

  block.slice(@starts[line], @name_ends[line])
}

// Counts the lines from `first` on that were read, and whose heads are `prefix` and then the name
// of each of these objects in turn.
pub simd fn Batch.count_expected(
  self,
  block: [u8],
  first: Size,
  prefix: [u8],
  names: Names,
  objects: [u32],
) -> Size {
  if prefix.size > window_size { return 0 }

  var padded = [u8(0); window_size]
  padded[..prefix.size].copy_from(prefix)
  wanted = padded
  ignored = u32.wrap(u64.max_value() <<% prefix.size)
  count = min(@count - first, objects.size)
  for at in 0..count {
    start = @starts[first + at]
    text = block.slice(start, start +% 2 * window_size) else return at
    name = block.slice(start + prefix.size, @name_ends[first + at]) else return at
    if masks.bitmask_x32(k => text[k] == wanted[k]) | ignored != u32.max_value() { return at }
    if not names.is_name_of(objects[at], name, text[prefix.size..][..window_size]) { return at }
  }

  count
}

simd fn Batch.find_lines(edit self, block: [u8], start: Size) {
  @starts[0] = start
  var found: Size = 0, at = start
  while found < most_lines and at <= block.size - (64 + margin_after) {
    var ends = bytes_that_are('\n', block[at..at + 64])
    more = ends.count_ones()

    // There are seldom more than two, and it's quicker to write both than to ask.
    for k in 1..=2 {
      @starts[found + k] = at + 1 + ends.trailing_zeros()
      ends &= ends -% 1
    }

    if more > 2 {
      for k in 3..=more {
        @starts[found + k] = at + 1 + ends.trailing_zeros()
        ends &= ends -% 1
      }
    }

    found += more
    at += 64
  }

  @count = min(found, most_lines)
}

simd fn Batch.cut_numbers(edit self, block: [u8]) {
  for line in 0..@count {
    next = @starts[line + 1]
    if next < margin_before + 66 {
      @marks.store_le64(8 * line, 0)
      continue
    }

    near_end = block[next - (margin_before + 66)..next + (margin_after - 1)]
    has_no_cr = Int(near_end[margin_before + 64] != '\r')
    text = near_end[has_no_cr..][..margin_before + 64 + margin_after]
    end = margin_before + 64
    var commas = bytes_that_are(',', text[margin_before..end])
    var points = bytes_that_are('.', text[margin_before..end])
    var field_end = end
    for axis in reverse 0..3 {
      (after_comma, after_point) = (take_last(edit commas), take_last(edit points))
      @marks[8 * line + 2 * axis] = u8(after_comma)
      @marks[8 * line + 2 * axis + 1] = u8(after_point)
      @words[2 * axis][line] = text.load_le64(end - after_comma)
      @words[2 * axis + 1][line] = text.load_le64(field_end - 8)
      field_end = end - after_comma - 1
    }

    @name_ends[line] = next - (margin_before + 66) + has_no_cr + field_end
  }
}

// Clears the highest bit that's set, and returns the number of bits above it.
inline fn take_last(edit mask: u64) -> Int {
  above = mask.leading_zeros()
  mask &= (u64.max_value() >> 1) >> (above & 63)
  above
}

inline fn bytes_that_are(wanted: u8, text: [u8]) -> u64 {
  require text.size == 64

  var row = [u8(0); 64]
  for k in 0..64 { row[k] = text[k] }
  masks.bitmask_x64(k => row[k] == wanted)
}

const each_byte: u64 = 0x0101_0101_0101_0101

simd fn Batch.read_numbers(edit self) {
  for group in 0..@count.ceil_div(lanes) {
    at = group * lanes

    // Each byte of `spare` is the number of bits in a word that aren't its part's. The top bit of a
    // byte of `faults` is set if a part has the wrong size, or has something other than a digit.
    var spare = [u64(0); lanes], faults = [u64(0); lanes]
    for k in 0..lanes {
      marks = @marks.load_le64(8 * (at + k))
      spare_bytes = (marks >> 8) +% 0x0809_0909_0909 -% marks
      faults[k] = spare_bytes | (spare_bytes +% (0x80 - 8) * each_byte)
      spare[k] = spare_bytes <<% 3
    }

    for axis in 0..3 {
      var wholes = [u8(0); 8 * lanes], fractions = [u8(0); 8 * lanes], signs = [u32(0); lanes]
      for k in 0..lanes {
        first = @words[2 * axis][at + k]
        unsigned = if first & 0xff == '-' { first +% ('0' - '-') } else { first }
        whole = (unsigned ^ ('0' * each_byte)) <<% Int((spare[k] >> (16 * axis)) & 63)
        fraction = (@words[2 * axis + 1][at + k] ^ ('0' * each_byte))
          >> Int((spare[k] >> (16 * axis + 8)) & 63)
        faults[k] |= over_nine(whole) | over_nine(fraction)
        wholes.store_le64(8 * k, whole)
        fractions.store_le64(8 * k, fraction)
      }

      for k in 0..lanes { signs[k] = u32.wrap(@words[2 * axis][at + k]) & 0xff }
      store_coordinates(
        signs,
        values_of(wholes),
        values_of(fractions),
        edit @positions.axes[axis],
        at,
      )
    }

    for k in 0..lanes {
      @name_ends[at + k] = if faults[k] & (0x80 * each_byte) == 0 { @name_ends[at + k] } else { -1 }
    }
  }
}

// Sets the top bit of the first byte that's over 9, and of none if there's no such byte.
inline fn over_nine(bytes: u64) -> u64 { bytes | (bytes +% (0x80 - 10) * each_byte) }

type Row = [u32; lanes]

// The number that each eight digits spell, found by joining neighbors three times.
inline fn values_of(digits: [u8; 8 * lanes]) -> Row {
  var pairs = [i16(0); 4 * lanes], fours = [i32(0); 2 * lanes]
  var narrow = [i16(0); 2 * lanes], values = [u32(0); lanes]
  for k in 0..4 * lanes {
    pairs[k] = i16((digits.load_le16(2 * k) *% (10 * 256 + 1)) >> 8)
  }

  for k in 0..2 * lanes { fours[k] = i32(pairs[2 * k]) * 100 + i32(pairs[2 * k + 1]) }
  for k in 0..2 * lanes { narrow[k] = i16.wrap(fours[k]) }
  for k in 0..lanes {
    values[k] = u32.wrap(i32(narrow[2 * k]) * 10_000 + i32(narrow[2 * k + 1]))
  }

  values
}

// `signs` has each number's first byte, and `fractions` have eight places.
inline fn store_coordinates(signs: Row, wholes: Row, fractions: Row, edit axis: Axis, at: Size) {
  var rough = [F32(0); lanes], low_bits = [u32(0); lanes]
  for k in 0..lanes {
    millionths = (fractions[k] +% 50) / 100
    size = F32(i32.wrap(wholes[k])).mul_add(1e6, F32(i32.wrap(millionths)))
    bits = wholes[k] *% 1_000_000 +% millionths
    rough[k] = if signs[k] == '-' { -size } else { size }
    low_bits[k] = if signs[k] == '-' { 0 -% bits } else { bits }
  }

  axis.rough[at..at + lanes].copy_from(rough)
  axis.low_bits[at..at + lanes].copy_from(low_bits)
}
