// Reads the usual kind of line eight bytes at a time: plain decimals, with no spaces around them.
// It gives up on anything else, and on the end of a block, which `samples.read_sample` then reads.
import ./samples { Sample }
import ./space { Coordinate, Point, Time }

const name_ends = ascii_set(",\n")
const powers_of_ten = [1, 10, 100]

// Returns the sample on the line that starts at `start`, and where the next line starts.
pub inline fn sample(block: [u8], start: Int) -> (Sample, Int)? {
  from block

  var at = start
  time = try number(block, edit at)
  try skip_comma(block, edit at)
  name = block[at..][..try block[at..].find_in(name_ends)]
  at += name.size
  try skip_comma(block, edit at)
  x = try number(block, edit at)
  try skip_comma(block, edit at)
  y = try number(block, edit at)
  try skip_comma(block, edit at)
  z = try number(block, edit at)
  if block.get(at) == '\r' { at += 1 }
  if block.get(at) != '\n' { return none }
  (Sample { time, name: name.trim(), position: Point { x, y, z } }, at + 1)
}

// Returns the time on the line that starts at `start`, and its size with the comma after it.
pub inline fn time_prefix(block: [u8], start: Int) -> (Time, Int)? {
  var at = start
  time = try number(block, edit at)
  try skip_comma(block, edit at)
  (time, at - start)
}

inline fn skip_comma(block: [u8], edit at: Int) -> ()? {
  at += 1
  if block.get(at - 1) == ',' { () } else { none }
}

// Reads a number in millionths, and moves `at` past it.
inline fn number(block: [u8], edit at: Int) -> Coordinate? {
  minus = Int((try block.get(at)) == '-')
  at += minus
  var size = (try whole_part(block, edit at)) * 1_000_000
  if block.get(at) == '.' {
    at += 1
    size += try fraction(block, edit at)
  }

  Coordinate.of(size * (1 - 2 * minus))
}

// Takes from one to ten digits.
inline fn whole_part(block: [u8], edit at: Int) -> Int? {
  (digits, count) = try digits_at(block, at)
  if count == 0 { return none }

  at += count
  high = value_of(digits <<% (64 - 8 * count))
  if count < 8 { return high }

  (more, more_count) = try digits_at(block, at)
  if more_count == 0 { return high }
  if more_count > 2 { return none }

  at += more_count
  high * powers_of_ten[more_count] + value_of(more <<% (64 - 8 * more_count))
}

// Takes any number of digits, and rounds them to six.
inline fn fraction(block: [u8], edit at: Int) -> Int? {
  (digits, count) = try digits_at(block, at)
  at += count
  if count == 8 {
    while (try block.get(at)).is_digit() { at += 1 }
  }

  seventh = (digits >> 48) & 0xff
  value_of(digits <<% 16) + Int(seventh >= 5)
}

// Of the next eight bytes, returns the leading digits and their count. Each digit's value is in a
// byte, with the first lowest, and the other bytes are zero.
inline fn digits_at(block: [u8], at: Int) -> (u64, Int)? {
  values = (try block.le64(at)) ^ 0x3030_3030_3030_3030

  // This sets the top bit of the first byte that's over 9. A carry only spoils later bytes.
  others = ((values +% 0x7676_7676_7676_7676) | values) & 0x8080_8080_8080_8080
  leading = ((others & (0 -% others)) >> 7) -% 1
  (values & leading, others.trailing_zeros() / 8)
}

// The number that eight such digits spell, found by joining neighbors three times.
inline fn value_of(digits: u64) -> Int {
  pairs = (digits *% 10 +% (digits >> 8)) & 0x00ff_00ff_00ff_00ff
  fours = (pairs *% 100 +% (pairs >> 16)) & 0x0000_ffff_0000_ffff
  Int((fours *% 10_000 +% (fours >> 32)) & 0xffff_ffff)
}
