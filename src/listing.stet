// Writes the encounters as CSV, in pieces that can be made side by side.
import ./names { Names }
import ./rows { Page, Row }
import ./space

// A page from one share of the input, which has its own numbers for the objects.
pub data SharePage { share: Size, page: Page }

// `numbers` turns each share's numbers into those of `names`. `loose` has the rows that aren't in a
// page, in order of time.
pub data Listing {
  names: Names,
  numbers: List<List<u32>> = [],
  pages: List<SharePage> = [],
  loose: List<Row> = [],
}

pub fn Listing.piece_count(self) -> Size { @pages.size + 1 }

// The rows are sorted by time, then by name and then by miss, so nothing shows of the order in
// which they were found.
pub fn Listing.piece(self, index: Size) -> List<u8> {
  var rows = List<Row>()
  if @pages.get(index) is some(SharePage { share, page }) {
    rows = page.rows()
    for edit row in rows { row = row.renumbered(@numbers[share]) }
  }

  rows.extend(@loose[(if index == 0 { 0 } else { @loose_end(index - 1) })..@loose_end(index)])
  rows.sort_by_int(row => row.time)
  @sort_ties(edit rows)

  var csv = List<u8>()
  if index == 0 { csv.extend("time,first,second,miss_km\n") }
  for row in rows {
    (first, second) = @names_in(row)
    space.write(row.time, edit csv)
    csv.push(',')
    csv.extend(first)
    csv.push(',')
    csv.extend(second)
    csv.push(',')
    space.write(row.miss, edit csv)
    csv.push('\n')
  }

  csv
}

// How many loose rows belong to this piece or an earlier one.
fn Listing.loose_end(self, index: Size) -> Size {
  end = @pages.get(index)?.page.end else return @loose.size
  @loose.partition_point(row => row.time < end)
}

fn Listing.sort_ties(self, edit rows: [Row]) {
  var start = 0
  for end in 1..=rows.size {
    if end < rows.size and rows[end].time == rows[start].time { continue }
    if end - start > 1 { rows[start..end].sort_by(row => (@names_in(row), row.miss)) }
    start = end
  }
}

inline fn Listing.names_in(self, row: Row) -> ([u8], [u8]) {
  (a, b) = (@names.name(row.a), @names.name(row.b))
  if a.less(b) { (a, b) } else { (b, a) }
}
