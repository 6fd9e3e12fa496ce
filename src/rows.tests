test "a page gives back its rows" (rows: List<Row>) {
  expect Page.of(rows, space.limit - 1).rows() == rows
}

fn row_at(time: Time) -> Row { Row { time, a: 0, b: 1, miss: 0 } }

test "a row that's too late for its page is kept apart" {
  var ledger = Ledger.new(page_rows: 3)
  for time in [7, 5, 10] { ledger.add(row_at(time)) }
  ledger.pack_before(10)
  for time in [9, 10] { ledger.add(row_at(time)) }
  ledger.pack_before(20)

  (pages, others) = ledger.finish()
  expect pages.map(page => page.rows()) == [[row_at(7), row_at(5)]]
  expect others == [row_at(9), row_at(10), row_at(10)]
}
