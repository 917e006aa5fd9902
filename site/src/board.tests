import ./helpers

const ada = Reader { name: "Ada" }
const ben = Reader { name: "Ben" }

// Returns a board with stones 1 and 2 on it.
fn two_stones() -> Board {
  var board = Board()
  for plot in ["A1", "A2"] {
    _ = board.add(Label { plot, whereabouts: "", shape: :round })
  }

  board
}

test "a receipt opens its own stone, and no other" {
  var board = two_stones()
  _ = board.submit(2, ben, "Mary")
  _ = board.submit(2, ada, "Mary")
  _ = board.submit(1, ben, " Ann,  1843 ")
  receipt = board.submit(1, ada, "ann")
  expect board.readings(receipt)?.map(reading => reading.typed) == [" Ann,  1843 ", "ann"]
  expect two_stones().readings(receipt) is none
}

test "a reading needs a new name and something typed" {
  var board = two_stones()
  _ = board.submit(1, ada, "…")
  expect board.submit(1, Reader { name: " ADA." }, "Ann") fails Refusal.already_read
  expect board.submit(1, Reader { name: " - " }, "Ann") fails Refusal.no_name
  expect board.submit(1, Reader { name: "é".repeat(41) }, "Ann") fails Refusal.long_name
  expect board.submit(1, ben, " , \n") fails Refusal.nothing_typed
  expect board.submit(1, ben, "é".repeat(1001)) fails Refusal.long_reading
  expect board.submit(3, ben, "Ann") fails Refusal.stone_is_gone
  expect board.refusal(1, Reader { name: "é".repeat(40) }, "é".repeat(1000)) is none
}

fn card_after(readings: [Reading]) -> Card {
  card_for(1, Stone { label: Label { plot: "A1", whereabouts: "", shape: :round }, readings })
}

test "a card points to the doubtful places, but not to those that are lost" {
  expect card_after(helpers.readings(["A?N"])).places.is_empty()
  card = card_after(helpers.readings(["A?N OF ?", "ANN OF ?", "A?N OF ?"]))
  expect card.places.map(place => place.description()) == ["Line 1, word 1, letter 2"]
  expect (card.stage, card.readers, card.agreed_percent) == (:disputed, 3, 66)
}

test "a card is the same whichever letters the readers typed" (picks: List<List<u8>>) {
  readings = helpers.generated_readings(picks)
  disguised = readings.map(it => Reading {
    ..it,
    typed: it.typed.replace("A", "Z").replace("B", "3").replace("8", "C"),
  })

  expect card_after(readings) == card_after(disguised)
}

test "a saved board in which someone read a stone twice isn't loaded" {
  var board = two_stones()
  _ = board.submit(1, ada, "Ann")
  _ = board.submit(1, ben, "Ann")
  expect json.try_decode<Board>(json.encode(board)) == board
  expect json.try_decode<Board>(json.encode(board).replace("Ben", "ADA")) is none
}
