// The encounters that are over. None may be printed until the whole input has been read, so they're
// packed into pages, at about ten bytes each.
import ./encounters { Encounters, Pass }
import ./space { Distance, Time }

part proofs/rows

// `a` and `b` are the numbers of the two objects, in either order.
pub data Row { time: Time, a: u32, b: u32, miss: Distance }

pub fn Row.of(pass: Pass) -> Row {
  Row { time: pass.time, a: pass.pair.lower, b: pass.pair.higher, miss: pass.miss }
}

// How many of the passes have this row.
pub spec fn count_among(passes: [Pass], row: Row) -> Int {
  passes.count(
    pass => pass.time == row.time
      and pass.miss == row.miss
      and pass.pair.lower == row.a
      and pass.pair.higher == row.b
  )
}

pub fn rows_of(passes: [Pass]) -> List<Row> {
  claim every row: Row { result.count_of(row) == count_among(passes, row) }

  passes.map(Row.of)
}

// Removes the encounters that are over, apart from the first `kept`, and returns their rows.
pub fn take_finished(edit all: Encounters, kept: Size) -> List<Row> {
  claim (old all).is_kept_in(all, kept)
  claim every row: Row {
    result.count_of(row) + count_among(all.closest, row) == count_among(old all.closest, row)
  }

  rows_of(all.take_finished(kept))
}

pub fn renumber(rows: [Row], numbers: [u32]) -> List<Row> {
  claim result == renumbered(rows, numbers)

  rows.map(row => Row { ..row, a: numbers[row.a], b: numbers[row.b] })
}

// The code would panic where this gives 0.
pub spec fn renumbered(rows: [Row], numbers: [u32]) -> List<Row> {
  rows.map(row => Row { ..row, a: numbers.get(row.a) else 0, b: numbers.get(row.b) else 0 })
}

// Each page's rows are later than all those of the page before. A long encounter may only be over
// once the page for its closest moment is packed, and then it goes in `late`.
pub type Ledger {
  page_rows: Size,
  pages: List<Page> = [],
  late: List<Row> = [],
  recent: List<Row> = [],
}

pub fn Ledger.new(page_rows: Size) -> Ledger { Ledger { page_rows } }

pub spec fn Ledger.rows(self) -> List<Row> { held_in(@pages) + @late + @recent }

pub spec fn held_in(pages: [Page]) -> List<Row> { pages.flat_map(page => page.held) }

pub spec fn Ledger.count_of(self, row: Row) -> Int { @rows().count_of(row) }

fn Ledger.add(edit self, row: Row) {
  claim every other: Row {
    @count_of(other) == (old self).count_of(other) + Int(other == row)
  }

  if @pages.last() is some(page) and row.time < page.end {
    @late.push(row)
  } else {
    @recent.push(row)
  }
}

pub fn Ledger.extend(edit self, rows: [Row]) {
  claim every row: Row {
    @count_of(row) == (old self).count_of(row) + rows.count_of(row)
  }

  for row in rows { @add(row) }
}

// Packs the rows before `end`, if there are enough for a page.
pub fn Ledger.pack_before(edit self, end: Time) {
  claim every row: Row { @count_of(row) == (old self).count_of(row) }

  if @recent.size < @page_rows { return }

  earlier = @recent.filter(row => row.time < end)
  if earlier.is_empty() { return }

  @pages.push(Page.of(earlier, end))
  @recent.retain(row => row.time >= end)
}

// Returns the pages, and the rows that aren't in any.
pub fn Ledger.finish(take self) -> (List<Page>, List<Row>) {
  claim held_in(result.0) + result.1 == (old self).rows()

  (@pages, @late + @recent)
}

// Rows from `start` up to `end`, in no order. Each field takes as many bits as its largest value
// needs. `held` is what was packed, which only proofs can see.
pub type Page {
  start: Time,
  pub readonly end: Time,
  count: Size,
  widths: [Width; 4],
  bytes: List<u8>,
  pub readonly held: ProofOnly<List<Row>>,
}
  claim @count == @held.size and is_packed(@bytes, @widths, @start, @held)

// A field and the bits before it in its first byte fit in one word.
type Width = Int where 0 <= it <= 56

inline fn Row.fields(self, start: Time) -> [u64; 4] { [u64(@time - start), @a, @b, u64(@miss)] }

fn Page.of(rows: [Row], end: Time) -> Page {
  claim result.held == rows and result.end == end

  var start = end
  for row in rows { start = min(start, row.time) }

  widths = widths_for(rows, start)
  var bytes = List.filled(rows.size * widths.sum(width => Int(width)) / 8 + 8, u8(0))
  var word: u64 = 0
  var at = 0
  for index, row in rows {
    invariant at == row_start(widths, index) and is_pending(bytes, at, word)

    spec before = bytes
    put_row(edit bytes, edit at, edit word, widths, row.fields(start))
    proof still_packed(before, bytes, widths, start, rows[..index])
  }

  Page { start, end, count: rows.size, widths, bytes, held: proof_only(rows) }
}

inline fn widths_for(rows: [Row], start: Time) -> [Width; 4] {
  proved require every row in rows { start <= row.time }
  claim every row in rows {
    every k in 0..4 { field_of(row, start, k) < 1 << result[k] }
  }

  var largest = [u64(0); 4]
  for index, row in rows {
    invariant every done in rows[..index] {
      every k in 0..4 { field_of(done, start, k) <= largest[k] }
    }

    for k, field in row.fields(start) { largest[k] = max(largest[k], field) }
  }

  var widths = [Width(0); 4]
  for k, field in largest { widths[k] = field.bit_width() }
  widths
}

inline fn put_row(
  edit bytes: [u8],
  edit at: Int,
  edit word: u64,
  widths: [Width; 4],
  fields: [u64; 4],
) {
  proved require is_pending(bytes, at, word), every k in 0..4 { fields[k] < 1 << widths[k] }
  claim at == old at + field_start(widths, 4) and is_pending(bytes, at, word)
  claim agree_below(bytes, old bytes, old at)
  claim every k in 0..4 {
    has_field(bytes, old at + field_start(widths, k), widths[k], fields[k])
  }

  for k, field in fields {
    invariant at == old at + field_start(widths, k) and is_pending(bytes, at, word)

    put_field(edit bytes, at, edit word, widths[k], field)
    at += widths[k]
  }
}

// `word` has the bits that come before bit `at` in its byte.
inline fn put_field(edit bytes: [u8], at: Int, edit word: u64, width: Width, field: u64) {
  proved require is_pending(bytes, at, word), field < 1 << width
  claim has_field(bytes, at, width, field) and agree_below(bytes, old bytes, at)
  claim is_pending(bytes, at + width, word)

  word |= field << (at & 7)
  bytes.store_le64(at >> 3, word)
  word >>= ((at & 7) + width) & ~7
}

inline fn field_at(bytes: [u8], at: Int, width: Width) -> u64 {
  claim has_field(bytes, at, width, result)

  word = bytes.load_le64(at >> 3)
  field = (word >> (at & 7)) & ((u64(1) << width) - 1)
  prove every place in at..at + width {
    bit(bytes, place) == ((field >> (place - at)) & 1 == 1)
  } by {
    bit_of_word(bytes, at >> 3, (at & 7) + place - at)
  }

  field
}

pub fn Page.rows(self) -> List<Row> {
  claim result == @held

  stride = @widths.sum(width => Int(width))
  List.filled_by(@count, index => @row(index, index * stride))
}

inline fn Page.row(self, index: Int, at: Int) -> Row {
  proved require 0 <= index < @count, at == row_start(@widths, index)
  claim result == @held[index]

  [time, a, b, miss] = @widths
  Row {
    time: @start + Int(field_at(@bytes, at, time)),
    a: u32(field_at(@bytes, at + time, a)),
    b: u32(field_at(@bytes, at + time + a, b)),
    miss: Int(field_at(@bytes, at + time + a + b, miss)),
  }
}
