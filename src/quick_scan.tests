import random

// Returns whether the quick scan took the line. If so, it has to agree with the plain reader.
fn is_taken(line: [u8]) -> Bool {
  block = concat([line, "\n1,next,2,3,4\n"])
  (found, next) = sample(block, 0) else return false
  expect next == block.find_or_end('\n') + 1
  expect found == samples.read_sample(block[..next - 1])
  true
}

fn random_digits(count: Int, edit rng: random.Rng) -> Text {
  List.filled_by(count, _ => "{rng.below(10)}").join("")
}

fn random_line(edit rng: random.Rng) -> Text {
  numbers = List.filled_by(4, _ => {
    sign = if rng.chance(0.5) { "-" } else { "" }
    whole = random_digits(1 + rng.below(10), edit rng)
    sign + whole + if rng.chance(0.2) { "" } else { "." + random_digits(rng.below(20), edit rng) }
  })

  "{numbers[0]}, Ørsted 1 ,{numbers[1..].join(",")}{if rng.chance(0.2) { "\r" } else { "" }}"
}

test "plain decimals are taken, and read as the plain reader does" (seed: u32) {
  var rng = random.new(seed)
  expect is_taken(random_line(edit rng))
}

test "a damaged line is read the same way, or left alone" (seed: u32, byte: u8) {
  var rng = random.new(seed)
  var line = random_line(edit rng).into_bytes()
  line[rng.below(line.size)] = if rng.chance(0.5) { byte } else { ",.-/:e\n 9"[rng.below(9)] }
  _ = is_taken(line)
}

test "the edges of rounding and of the range" {
  expect is_taken("0,a,0.9999995,-0.0000005,9999999999.9999994")
  expect not is_taken(each("0,a,0,0,9999999999.9999995", "0,a,0,0,10000000000", "0,a,0,0,1e3"))
}
