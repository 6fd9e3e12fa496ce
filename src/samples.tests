fn number(text: Str) -> Int { read_number(text, :x) }

test number {
  "0"                      => 0
  "-0.0"                   => 0
  "+7"                     => 7_000_000
  " 6778.137 "             => 6_778_137_000
  ".5"                     => 500_000
  "5."                     => 5_000_000
  "0000000000000000000001" => 1_000_000
  "0.00000049999999999999" => 0
  "0.0000005"              => 1
  "-0.0000005"             => -1
  "0.9999995"              => 1_000_000
  "1.25E+03"               => 1_250_000_000
  "5e-7"                   => 1
  "9e-8"                   => 0
  "1e-9223372036854775808" => 0
  "0e9223372036854775807"  => 0
  "-9999999999.999999"     => -9_999_999_999_999_999
}

test "what isn't a number is refused" {
  text = each("", "-", ".", "e5", "1e", "1e1.5", "1.2.3", "--1", "1 2", "nan", "inf", "0x10")
  expect number(text) fails BadLine.not_a_number(:x)
}

test "a number that's out of range is refused" {
  text = each("10000000000", "-1e10", "9999999999.9999995", "1e9223372036854775807")
  expect number(text) fails BadLine.too_large(:x)
}

test "every number in range reads back" (value: Millionths) {
  sign = if value < 0 { "-" } else { "" }
  expect number("{sign}{value.abs() / 1_000_000}.{(value.abs() % 1_000_000).zero_pad(6)}") == value
  expect number("{value}e-6") == value
}

test "a line has five fields" {
  sample = read_sample("60, ISS (ZARYA) ,1,-2,0.003")
  expect sample.time == 60_000_000 and sample.name == "ISS (ZARYA)".bytes
  expect sample.position == Point { x: 1_000_000, y: -2_000_000, z: 3000 }
  expect read_sample(each("60,a,1,2", "60,a,1,2,3,")) fails :wrong_field_count
  expect read_sample("60,a,1,two,3") fails BadLine.not_a_number(:y)
}

test "the header names the columns in order" {
  expect is_header("\u{feff}time, object, x, y, z")
  expect not is_header("object,time,x,y,z")
}
