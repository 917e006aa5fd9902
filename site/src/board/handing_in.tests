test "a reading needs a new name and something typed" {
  var board = two_stones()
  _ = board.submit(1, ada, "…")
  expect board.submit(1, Reader { name: " ADA." }, "Ann") fails VisitorRefusal.already_read
  expect board.submit(1, Reader { name: " - " }, "Ann") fails VisitorRefusal.no_name
  expect board.submit(1, Reader { name: "é".repeat(41) }, "Ann") fails VisitorRefusal.long_name
  expect board.submit(1, ben, " , \n") fails VisitorRefusal.nothing_typed
  expect board.submit(1, ben, "é".repeat(1001)) fails VisitorRefusal.long_reading
  expect board.submit(3, ben, "Ann") fails VisitorRefusal.stone_is_gone
  expect board.refusal(1, Reader { name: "é".repeat(40) }, "é".repeat(1000)) is none
}
