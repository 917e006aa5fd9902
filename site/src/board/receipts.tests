test "a receipt opens its own stone, and no other" {
  var board = two_stones()
  _ = board.submit(2, ben, "Mary")
  _ = board.submit(2, ada, "Mary")
  _ = board.submit(1, ben, " Ann,  1843 ")
  receipt = board.submit(1, ada, "ann")
  expect board.readings(receipt)?.map(reading => reading.typed) == [" Ann,  1843 ", "ann"]
  expect two_stones().readings(receipt) is none
}
