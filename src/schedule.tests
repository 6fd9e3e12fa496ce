test "a share is only divided ahead of its owner, and only once at a place" {
  var board = Board.new([Share { start: 0, end: 100 }, Share { start: 90, end: 120 }])
  expect board.claim_bytes(0, 40) == 100
  expect board.furthest_behind(least: 59)?.0 == 0
  expect board.furthest_behind(least: 60) is none

  expect board.divide(0, Share { start: 30, end: 40 }) is none
  expect board.divide(0, Share { start: 60, end: 70 }) == 2
  expect board.divide(0, Share { start: 60, end: 70 }) is none
  expect board.claim_bytes(0, 80) == 70
  expect board.claim_bytes(2, 80) == 100
}
