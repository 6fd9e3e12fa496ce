// The encounters that are over. None may be printed until the whole input has been read, so they're
// packed into pages, at about ten bytes each.
import ./encounters { Pass }
import ./space { Distance, Time }

// `a` and `b` are the numbers of the two objects, in either order.
pub data Row { time: Time, a: u32, b: u32, miss: Distance }

pub fn Row.of(pass: Pass) -> Row {
  Row { time: pass.time, a: pass.pair.lower, b: pass.pair.higher, miss: pass.miss }
}

pub fn Row.renumbered(self, numbers: [u32]) -> Row {
  Row { ..self, a: numbers[@a], b: numbers[@b] }
}

// Each page's rows are later than all those of the page before. A long encounter may only be over
// once the page for its closest moment is packed, and then it goes in `late`.
pub type Ledger {
  page_rows: Size,
  pages: List<Page> = [],
  late: List<Row> = [],
  recent: List<Row> = [],
}

pub fn Ledger.new(page_rows: Size) -> Ledger { Ledger { page_rows } }

pub fn Ledger.add(edit self, row: Row) {
  if @pages.last() is some(page) and row.time < page.end {
    @late.push(row)
  } else {
    @recent.push(row)
  }
}

// Packs the rows before `end`, if there are enough for a page.
pub fn Ledger.pack_before(edit self, end: Time) {
  if @recent.size < @page_rows { return }

  earlier = @recent.filter(row => row.time < end)
  if earlier.is_empty() { return }

  @pages.push(Page.of(earlier, end))
  @recent.retain(row => row.time >= end)
}

// Returns the pages, and the rows that aren't in any.
pub fn Ledger.finish(take self) -> (List<Page>, List<Row>) { (@pages, @late + @recent) }

// Rows from `start` up to `end`, in no order. Each field takes as many bits as its largest value
// needs.
pub type Page {
  start: Time,
  pub readonly end: Time,
  count: Size,
  widths: [Width; 4],
  bytes: List<u8>,
}

// A field and the bits before it in its first byte fit in one word.
type Width = Int where 0 <= it <= 56

inline fn Row.fields(self, start: Time) -> [u64; 4] { [u64(@time - start), @a, @b, u64(@miss)] }

fn Page.of(rows: [Row], end: Time) -> Page {
  var start = end, used_bits = [u64(0); 4]
  for row in rows { start = min(start, row.time) }
  for row in rows {
    for k, field in row.fields(start) { used_bits[k] |= field }
  }

  var widths = [Width(0); 4]
  for k, bits in used_bits { widths[k] = bits.bit_width() }

  var bytes = List.filled(rows.size * widths.sum(width => Int(width)) / 8 + 8, u8(0))
  var word: u64 = 0
  var at = 0
  for row in rows {
    for k, field in row.fields(start) {
      word |= field << (at & 7)
      bytes.store_le64(at >> 3, word)
      word >>= ((at & 7) + widths[k]) & ~7
      at += widths[k]
    }
  }

  Page { start, end, count: rows.size, widths, bytes }
}

pub fn Page.rows(self) -> List<Row> {
  var at = 0
  List.filled_by(@count, _ => {
    var fields = [u64(0); 4]
    for k in 0..4 {
      fields[k] = (@bytes.load_le64(at >> 3) >> (at & 7)) & ((u64(1) << @widths[k]) - 1)
      at += @widths[k]
    }

    Row {
      time: @start + Int(fields[0]),
      a: u32(fields[1]),
      b: u32(fields[2]),
      miss: Int(fields[3]),
    }
  })
}
