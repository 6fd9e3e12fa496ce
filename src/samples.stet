// Reads the lines of the input, each of which is `time,object,x,y,z` in seconds and kilometres.
import ./space { Point, Time }

const header = "time,object,x,y,z"

// Millionths of a second or a kilometre.
type Millionths = Int where -space.limit < it < space.limit

const places = 6

pub data Sample { time: Time, name: [u8], position: Point }

pub type Column = time | x | y | z
pub type BadLine = no_header | wrong_field_count | not_a_number(Column) | too_large(Column)

pub fn BadLine.message(self) -> Text {
  match self {
    :no_header => "expected the header {header}"
    :wrong_field_count => "expected five fields: {header}"
    :not_a_number(column) => "{column.name} isn't a number"
    :too_large(column) => "{column.name} isn't between -1e10 and 1e10"
  }
}

pub fn is_header(line: [u8]) -> Bool {
  names = line.strip_prefix("\u{feff}") else line
  names.split(',').map(name => name.trim()) == header.bytes.split(',').list()
}

pub fn read_sample(line: [u8]) -> Sample {
  [time, name, x, y, z] = line.split(',').list() else fail BadLine.wrong_field_count
  Sample {
    time: read_number(time, :time),
    name: name.trim(),
    position: Point { x: read_number(x, :x), y: read_number(y, :y), z: read_number(z, :z) },
  }
}

// Reads a number such as -12.5 or 1.25e+03, to the nearest millionth. A half rounds away from zero.
fn read_number(field: [u8], column: Column) -> Millionths {
  text = field.trim().lower_ascii()
  is_negative = text.starts_with("-")
  (mantissa, exponent_text) = text[Int(is_negative or text.starts_with("+"))..].cut('e')
  exponent = (exponent_text else "0".bytes).to_int() else fail BadLine.not_a_number(column)
  (whole, fraction) = mantissa.cut('.')
  digits = concat([whole, fraction else "".bytes])
  if digits.is_empty() or not digits.all(c => c.is_digit()) { fail BadLine.not_a_number(column) }

  first = digits.find_where(c => c != '0') else return 0
  significant = digits[first..]

  // This is how many digits the count of millionths has.
  width = i128(exponent) + whole.size - first + places
  if width < 0 { return 0 }
  if width > space.limit.ilog10() { fail BadLine.too_large(column) }

  var size = 0
  for at in 0..Int(width) { size = size * 10 + digit_at(significant, at) }
  if digit_at(significant, Int(width)) >= 5 { size += 1 }
  Millionths.of(if is_negative { -size } else { size }) else fail BadLine.too_large(column)
}

// The digits go on with zeros.
fn digit_at(digits: [u8], at: Int) -> Int {
  if at < digits.size { Int(digits[at] - '0') } else { 0 }
}
