// Positions, paths and times. They're in whole millimetres and microseconds, so that no decision
// depends on rounding.

// The size of every number in the input is below this: ten billion kilometres in millimetres, or
// ten billion seconds in microseconds. Differences then fit in an Int, and their squares in an
// i128.
pub const limit = 10_000_000_000_000_000

pub type Coordinate = Int where -limit < it < limit
pub type Time = Int where -limit < it < limit
pub type Distance = Int where 0 <= it < limit

pub type SixPlaces = Decimal(6)

pub data Point { x: Coordinate, y: Coordinate, z: Coordinate }

// An object's path during one time step, which it follows at a constant speed.
pub data Segment { from: Point, to: Point }

// The times from one sample to another, or to itself.
pub data Period { start: Time, end: Time }

pub fn joined(earlier: Period?, later: Period?) -> Period? {
  first = earlier else return later
  Period { start: first.start, end: later?.end else first.end }
}

// Writes millimetres as kilometres, or microseconds as seconds.
pub fn format(millionths: Int) -> Text { SixPlaces.units(millionths).text() }

test format {
  0          => "0.000000"
  -500       => "-0.000500"
  61_250_000 => "61.250000"
}

// Adds the same text as `format` gives, but more quickly.
pub inline fn write(millionths: Time, edit text: List<u8>) {
  if millionths < 0 { text.push('-') }
  size = u64(millionths.abs())
  text.extend_number(Int(size / 1_000_000), 10)

  // The leading 1 keeps the zeros after it, and then gives way to the point.
  text.extend_number(Int(size % 1_000_000) + 1_000_000, 10)
  text[text.size - 7] = '.'
}

test "writing a number is the same as formatting it" (millionths: Time) {
  var text = List<u8>()
  write(millionths, edit text)
  expect text == format(millionths).bytes
}
