import ../helpers

fn card_after(readings: [Reading]) -> Card {
  card_for(1, Stone { label: Label { plot: "A1", whereabouts: "", shape: :round }, readings })
}

test "a card points to the doubtful places, but not to those that are lost" {
  expect card_after(helpers.readings(["A?N"])).places.is_empty()
  card = card_after(helpers.readings(["A?N OF ?", "ANN OF ?", "A?N OF ?"]))
  expect card.places.map(place => place.description()) == ["Line 1, word 1, letter 2"]
  expect (card.stage, card.readers, card.agreed_percent) == (:disputed, 3, 66)
}

test "a card is the same whichever letters the readers typed" (picks: List<List<u8>>) {
  readings = helpers.generated_readings(picks)
  disguised = readings.map(it => Reading {
    ..it,
    typed: it.typed.replace("A", "Z").replace("B", "3").replace("8", "C"),
  })

  expect card_after(readings) == card_after(disguised)
}
