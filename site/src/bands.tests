import ./helpers { generated_readings, study_of }

fn sizes(texts: [Text]) -> List<(Int, Int)> {
  of(study_of(texts)).map(band => (band.line, band.slots.size))
}

test "a long line takes several bands" {
  expect sizes(["ANN\n{"X".repeat(30)}\nRIP"]) == [(1, 3), (2, 26), (2, 4), (3, 3)]
}

test "a slip before the first letter is on the first line" {
  expect sizes(["XANN\nRIP", "ANN\nRIP", "ANN\nRIP"]) == [(1, 4), (2, 3)]
}

test "every column is in one band, in order" (picks: List<List<u8>>) {
  found = study.of(generated_readings(picks))
  columns = of(found).flat_map(band => band.slots.map(slot => slot.column))
  expect columns == List.filled_by(found.collation.verdicts.size, column => column)
}
