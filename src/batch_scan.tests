import random
import ./quick_scan
import ./samples

const filler = " ".repeat(lookahead) + "\n"

// Returns how many lines were read. Each has to agree with the plain reader.
fn count_read(lines: [u8]) -> Int {
  block = concat([filler, lines, filler])
  var batch = Batch.new(), start = filler.size, count = 0
  while start < block.size {
    (_, prefix_size) = quick_scan.time_prefix(block, start) else {
      start += block[start..].find_or_end('\n') + 1
      continue
    }

    batch.scan_any(block, start, prefix_size)
    for line in 0..max(batch.count, 1) {
      (text, _) = block[start..].cut('\n')
      start += text.size + 1
      if batch.count > 0 { expect batch.start(line + 1) == start }
      if batch.next_unread(line) > line {
        expect batch.positions.point(line) == samples.read_sample(text).position
        count += 1
      }
    }
  }

  count
}

fn random_digits(most: Int, edit rng: random.Rng) -> Text {
  List.filled_by(1 + rng.below(most), _ => "{rng.below(10)}").join("")
}

fn random_line(edit rng: random.Rng) -> Text {
  numbers = List.filled_by(3, _ => {
    sign = if rng.chance(0.5) { "-" } else { "" }
    "{sign}{random_digits(8 - sign.size, edit rng)}.{random_digits(8, edit rng)}"
  })

  "1,No. {random_digits(40, edit rng)},{numbers.join(",")}{if rng.chance(0.2) { "\r" } else { "" }}\n"
}

test "usual lines are all read, as the plain reader does" (seed: u32, count: u8) {
  var rng = random.new(seed)
  expect count_read(List.filled_by(count, _ => random_line(edit rng)).join("")) == count
}

test "damaged lines are read the same way, or left alone" (seed: u32) {
  var rng = random.new(seed)
  var lines = List.filled_by(20, _ => random_line(edit rng)).join("").into_bytes()
  for _ in 0..30 {
    lines[rng.below(lines.size)] = if rng.chance(0.5) {
      u8(rng.below(256))
    } else {
      ",.-/:e\n\r 9"[rng.below(10)]
    }
  }

  _ = count_read(lines)
}

test "the edges of rounding and of the usual form" {
  expect count_read("0,a,99999999.9999995,-0.0000005,-.00000049\n") == 1
  expect count_read(each("0,a,1.0,1.0,123456789.0\n", "0,a,1.0,1.123456789,1.0\n", "0,a,1,2,3\n"))
    == 0
  expect count_read(each("0,a,1.0\n2.0,3.0\n", "0,a,\n1.0,2.0,3.0\n", "\n".repeat(300))) == 0
}

test "a run of expected lines ends at another time or name" {
  var names = Names.new(), batch = Batch.new()
  name = "n".repeat(each(2, 32, 63))
  objects = [names.add("a"), names.add(name)]
  heads = [
    "60,{name}",
    "61,{name}",
    "600,{name}",
    "60,{name}n",
    "60,{name[1..]}",
    "60,{name[1..]}m",
  ]
  for at, head in heads {
    block = "{filler}60,a,1.0,2.0,3.0\n{head},1.0,2.0,3.0\n{filler}"
    batch.scan_expected(block, filler.size, "60,".size, names, objects)
    expect batch.count == 1 + Int(at == 0)
  }
}
