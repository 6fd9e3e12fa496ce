// Writes the encounters as CSV, in pieces that can be made side by side.
import ./names { Names }
import ./rows { Ledger, Page, Row, renumbered }
import ./space
import ./span { Span }

// A page from one share of the input, which has its own numbers for the objects.
data SharePage { share: Size, page: Page }

// `numbers` turns each share's numbers into those of `names`. `loose` has the rows that aren't in a
// page.
pub type Listing {
  pub names: Names,
  numbers: List<List<u32>> = [],
  pages: List<SharePage> = [],
  loose: List<Row> = [],
}
  claim every page in @pages { page.share < @numbers.size }

pub fn Listing.new() -> Listing {
  claim every row: Row { result.count_of(row) == 0 }

  Listing { names: Names.new() }
}

// How many times the listing has this row.
pub spec fn Listing.count_of(self, row: Row) -> Int {
  @pages.sum(page => page.rows(@numbers).count_of(row)) + @loose.count_of(row)
}

spec fn SharePage.rows(self, numbers: [List<u32>]) -> List<Row> {
  if numbers.get(@share) is some(own) { renumbered(@page.held, own) } else { [] }
}

pub fn Listing.add_rows(edit self, added: [Row]) {
  claim every row: Row {
    @count_of(row) == (old self).count_of(row) + added.count_of(row)
  }

  @loose.extend(added)
}

// Takes the shares in order.
pub fn Listing.add_share(edit self, take ledger: Ledger, numbers: [u32]) {
  claim every row: Row {
    @count_of(row)
      == (old self).count_of(row) + renumbered((old ledger).rows(), numbers).count_of(row)
  }

  (pages, loose) = ledger.finish()
  share = @numbers.size
  @numbers.push(copy numbers)
  spec all = pages
  for at, page in take pages {
    invariant every row: Row {
      @count_of(row)
        == (old self).count_of(row) + renumbered(rows.held_in(all[..at]), numbers).count_of(row)
    }

    @pages.push(SharePage { share, page })
  }

  prove renumbered((old ledger).rows(), numbers)
    == renumbered(rows.held_in(all), numbers) + renumbered(loose, numbers)
  @add_rows(rows.renumber(loose, numbers))
}

// This has to come between the last row and the first piece.
pub fn Listing.sort(edit self) {
  claim every row: Row { @count_of(row) == (old self).count_of(row) }

  @loose.sort_by_int(row => row.time)
}

pub fn Listing.piece_count(self) -> Size { @pages.size + 1 }

// A piece has a page, and the loose rows that come before that page's end.
spec fn Listing.count_in_piece(self, index: Size, row: Row) -> Int {
  (if @pages.get(index) is some(page) { page.rows(@numbers).count_of(row) } else { 0 })
    + @loose[..@loose_start(index + 1)].count_of(row)
    - @loose[..@loose_start(index)].count_of(row)
}

// Each row is in exactly one piece.
pub proof fn pieces_have_every_row(listing: Listing, row: Row) {
  claim range_list(0, listing.pages.size + 1).sum(index => listing.count_in_piece(index, row))
    == listing.count_of(row)

  prove every count in 0..=listing.pages.size {
    range_list(0, count).sum(index => listing.count_in_piece(index, row))
      == listing.pages[..count].sum(page => page.rows(listing.numbers).count_of(row))
        + listing.loose[..listing.loose_start(count)].count_of(row)
  }
}

// How many times a row is listed, in all of the pieces, for this span.
spec fn Listing.count_listed(self, span: Span, row: Row) -> Int {
  range_list(0, @pages.size + 1).sum(index => @count_shown(index, span, row))
}

// The same, for one piece.
spec fn Listing.count_shown(self, index: Size, span: Span, row: Row) -> Int {
  if span.has(row.time) { @count_in_piece(index, row) } else { 0 }
}

// A span lists just those rows of the whole list whose time is in it.
pub proof fn spans_pick_rows(listing: Listing, span: Span, row: Row) {
  claim listing.count_listed(span, row)
    == if span.has(row.time) { listing.count_of(row) } else { 0 }

  pieces_have_every_row(listing, row)
}

// Two spans that don't overlap never list the same encounter.
pub proof fn shifts_share_no_row(listing: Listing, earlier: Span, later: Span, row: Row) {
  require earlier.to is some(end) and later.from is some(start) and end < start
  claim listing.count_listed(earlier, row) == 0 or listing.count_listed(later, row) == 0
}

// The rows are sorted by time, then by name and then by miss, so nothing shows of the order in
// which they were found.
fn Listing.rows_in_piece(self, index: Size, span: Span) -> List<Row> {
  claim every row: Row { result.count_of(row) == @count_shown(index, span, row) }
  claim every j in 0..result.size {
    every i in 0..j {
      result[i].time < result[j].time
        or (result[i].time == result[j].time
          and not ((@names_in(result[j]), result[j].miss) < (@names_in(result[i]), result[i].miss)))
    }
  }

  var piece = List<Row>()
  if @pages.get(index) is some(SharePage { share, page }) {
    piece = rows.renumber(page.rows(), @numbers[share])
  }

  (start, end) = (@loose_start(index), @loose_start(index + 1))
  piece.extend(@loose[start..end])
  piece.retain(row => span.has(row.time))
  piece.sort_by_int(row => row.time)
  @sort_ties(edit piece)
  piece
}

pub fn Listing.piece(self, index: Size, span: Span) -> List<u8> {
  var csv = List<u8>()
  if index == 0 { csv.extend("time,first,second,miss_km\n") }
  for row in @rows_in_piece(index, span) {
    (first, second) = @names_in(row)
    space.write(row.time, edit csv)
    csv.push(',')
    csv.extend(first)
    csv.push(',')
    csv.extend(second)
    csv.push(',')
    space.write(row.miss, edit csv)
    csv.push('\n')
  }

  csv
}

// How many loose rows belong to earlier pieces.
fn Listing.loose_start(self, index: Int) -> Size {
  claim result <= @loose.size

  if index <= 0 { return 0 }

  end = @pages.get(index - 1)?.page.end else return @loose.size
  @loose.partition_point(row => row.time < end)
}

fn Listing.sort_ties(self, edit piece: [Row]) {
  proved require piece.sorted((a, b) => a.time < b.time)
  claim is_permutation(piece, old piece)
  claim every j in 0..piece.size {
    every i in 0..j {
      piece[i].time < piece[j].time
        or (piece[i].time == piece[j].time
          and not ((@names_in(piece[j]), piece[j].miss) < (@names_in(piece[i]), piece[i].miss)))
    }
  }

  var start = 0
  for end in 1..piece.size + 1 {
    invariant 0 <= start < end and is_permutation(piece, old piece)
    invariant every at, row in piece { row.time == (old piece)[at].time }
    invariant start == 0 or start == piece.size or piece[start - 1].time < piece[start].time
    invariant every at in start..min(end, piece.size) { piece[at].time == piece[start].time }
    invariant end <= piece.size or start == piece.size
    invariant every j in 0..start {
      every i in 0..j {
        piece[i].time < piece[j].time
          or not ((@names_in(piece[j]), piece[j].miss) < (@names_in(piece[i]), piece[i].miss))
      }
    }

    if end < piece.size and piece[end].time == piece[start].time { continue }
    if end - start > 1 { piece[start..end].sort_by(row => (@names_in(row), row.miss)) }
    start = end
  }
}

inline fn Listing.names_in(self, row: Row) -> ([u8], [u8]) {
  (a, b) = (@names.name(row.a), @names.name(row.b))
  if a.less(b) { (a, b) } else { (b, a) }
}
