part of rows

// Bits are numbered from the lowest of the first byte.
spec fn bit(bytes: [u8], at: Int) -> Bool {
  opaque

  0 <= at < 8 * bytes.size and (bytes[at / 8] >> (at % 8)) & 1 == 1
}

spec fn has_field(bytes: [u8], at: Int, width: Width, field: Int) -> Bool {
  0 <= field < 1 << width and every place in at..at + width {
    bit(bytes, place) == ((u64(field) >> (place - at)) & 1 == 1)
  }
}

spec fn agree_below(a: [u8], b: [u8], end: Int) -> Bool {
  every at in 0..end { bit(a, at) == bit(b, at) }
}

spec fn is_pending(bytes: [u8], at: Int, word: u64) -> Bool {
  at >= 0 and has_field(bytes, at - at % 8, at % 8, word)
}

spec fn field_of(row: Row, start: Time, k: Int) -> Int {
  if k == 0 { row.time - start } else if k == 1 { row.a } else if k == 2 { row.b } else { row.miss }
}

spec fn field_start(widths: [Width; 4], k: Int) -> Int {
  (if k > 0 { widths[0] } else { 0 })
    + (if k > 1 { widths[1] } else { 0 })
    + (if k > 2 { widths[2] } else { 0 })
    + (if k > 3 { widths[3] } else { 0 })
}

spec fn row_start(widths: [Width; 4], index: Int) -> Int { index * field_start(widths, 4) }

spec fn has_row(bytes: [u8], widths: [Width; 4], start: Time, at: Int, row: Row) -> Bool {
  every k in 0..4 {
    has_field(bytes, at + field_start(widths, k), widths[k], field_of(row, start, k))
  }
}

spec fn is_packed(bytes: [u8], widths: [Width; 4], start: Time, rows: [Row]) -> Bool {
  every index, row in rows { has_row(bytes, widths, start, row_start(widths, index), row) }
}

proof fn still_packed(before: [u8], after: [u8], widths: [Width; 4], start: Time, rows: [Row]) {
  require is_packed(before, widths, start, rows),
    agree_below(after, before, row_start(widths, rows.size))
  claim is_packed(after, widths, start, rows)
}

proof fn one_field_at_a_place(bytes: [u8], at: Int, width: Width, a: Int, b: Int) {
  about has_field(bytes, at, width, a), has_field(bytes, at, width, b)
  claim if has_field(bytes, at, width, a) and has_field(bytes, at, width, b) { a == b }
}

proof fn bit_of_word(bytes: [u8], start: Int, k: Int) {
  require 0 <= start <= bytes.size - 8, 0 <= k < 64
  claim bit(bytes, 8 * start + k) == ((bytes.load_le64(start) >> k) & 1 == 1)
}
