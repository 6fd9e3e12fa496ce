// Positions, paths and times. They're in whole millimetres and microseconds, so that no decision
// depends on rounding.

// The size of every number in the input is below this: ten billion kilometres in millimetres, or
// ten billion seconds in microseconds. Differences then fit in an Int, and their squares in an
// i128.
pub const limit = 10_000_000_000_000_000

pub type Coordinate = Int where -limit < it < limit
pub type Time = Int where -limit < it < limit
pub type Distance = Int where 0 <= it < limit

pub type SixPlaces = Decimal(6)

pub data Point { x: Coordinate, y: Coordinate, z: Coordinate }

// An object's path during one time step, which it follows at a constant speed.
pub data Segment { from: Point, to: Point }

// Writes millimetres as kilometres, or microseconds as seconds.
pub fn format(millionths: Int) -> Text { SixPlaces.units(millionths).text() }

test format {
  0          => "0.000000"
  -500       => "-0.000500"
  61_250_000 => "61.250000"
}
