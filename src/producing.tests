import tasks

test "a piece whose reading is cut short gets busy, and can be sent again" {
  expect tasks.limit_waits(0s, () => read_piece("5 5 5 5")) fails :busy
  expect read_piece("5 5 5 5") == Piece([5000, 5000, 5000, 5000])
}
