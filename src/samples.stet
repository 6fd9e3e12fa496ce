// Reads the lines of the input, each of which is `time,object,x,y,z` in seconds and kilometres.
import ./space { Point, Time }

const header = "time,object,x,y,z"

// Millionths of a second or a kilometre.
type Millionths = Int where -space.limit < it < space.limit

const places = 6
const exponent_marks = ascii_set("eE")

pub data Sample { time: Time, name: [u8], position: Point }

pub type Column = time | x | y | z
pub type BadLine = no_header | wrong_field_count | not_a_number(Column) | too_large(Column)

pub fn BadLine.message(self) -> Text {
  match self {
    :no_header => "expected the header {header}"
    :wrong_field_count => "expected five fields: {header}"
    :not_a_number(column) => "{column.name} isn't a number"
    :too_large(column) => "{column.name} isn't between -1e10 and 1e10"
  }
}

pub fn is_header(line: [u8]) -> Bool {
  names = line.strip_prefix("\u{feff}") else line
  names.split(',').map(name => name.trim()) == header.bytes.split(',').list()
}

pub fn read_sample(line: [u8]) -> Sample {
  (time, name, x, y, z) = five_fields(line) else fail BadLine.wrong_field_count
  Sample {
    time: read_number(time, :time),
    name: name.trim(),
    position: Point { x: read_number(x, :x), y: read_number(y, :y), z: read_number(z, :z) },
  }
}

fn five_fields(line: [u8]) -> ([u8], [u8], [u8], [u8], [u8])? {
  (time, after_time) = line.cut(',')
  (name, after_name) = (try after_time).cut(',')
  (x, after_x) = (try after_name).cut(',')
  (y, after_y) = (try after_x).cut(',')
  z = try after_y
  if z.has(',') { none } else { (time, name, x, y, z) }
}

// Reads a number such as -12.5 or 1.25e+03, to the nearest millionth. A half rounds away from zero.
fn read_number(field: [u8], column: Column) -> Millionths {
  text = field.trim()
  is_negative = text.starts_with("-")
  (mantissa, exponent_text) =
    text[Int(is_negative or text.starts_with("+"))..].cut_in(exponent_marks)
  exponent = (exponent_text else "0".bytes).to_int() else fail BadLine.not_a_number(column)
  (whole, after_point) = mantissa.cut('.')
  digits = Digits { whole, fraction: after_point else "".bytes }
  if not digits.are_valid() { fail BadLine.not_a_number(column) }

  first = digits.first_significant() else return 0

  // This is how many digits the count of millionths has.
  width = i128(exponent) + whole.size - first + places
  if width < 0 { return 0 }
  if width > space.limit.ilog10() { fail BadLine.too_large(column) }

  var size = 0
  for at in 0..Int(width) { size = size * 10 + digits.at(first + at) }
  if digits.at(first + Int(width)) >= 5 { size += 1 }
  Millionths.of(if is_negative { -size } else { size }) else fail BadLine.too_large(column)
}

// The digits on both sides of a point, which are counted as one run.
data Digits { whole: [u8], fraction: [u8] }

fn Digits.are_valid(self) -> Bool {
  @whole.size + @fraction.size > 0
    and @whole.all(c => c.is_digit())
    and @fraction.all(c => c.is_digit())
}

fn Digits.first_significant(self) -> Int? {
  @whole.find_where(c => c != '0')
    else @fraction.find_where(c => c != '0').map(at => @whole.size + at)
}

// The digits go on with zeros.
fn Digits.at(self, index: Int) -> Int {
  Int((@whole.get(index) else @fraction.get(index - @whole.size) else '0') - '0')
}

// A line that can be read, but doesn't fit its file. Only a catalog object can skip a time, and
// only a fleet object's intervals have a limit.
pub type BadSample =
  | bad_name
  | out_of_order
  | repeated(name: Text)
  | skipped_time(name: Text, missing: Time)
  | long_interval(name: Text)

pub fn BadSample.message(self) -> Text {
  match self {
    :bad_name => "an object needs a name, in UTF-8 with no quotes or control characters"
    :out_of_order => "the time goes backward, and samples have to be sorted by time"
    :repeated(name) => "{name} already has a sample at this time"
    :skipped_time(name, missing) =>
      "{name} has no sample at time {space.format(missing)}, as others do"
    :long_interval(name) => "this sample of {name} is more than 600 s after its previous one"
  }
}

pub fn checked_name(name: [u8]) -> Str {
  text = name.utf8() else fail BadSample.bad_name
  if text.is_empty() or text.chars.any(c => c == '"' or c.is_unsafe_to_print()) {
    fail BadSample.bad_name
  }

  text
}
