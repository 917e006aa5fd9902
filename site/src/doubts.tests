import ./helpers { generated_readings, readings }

fn doubts_in(texts: [Str]) -> List<Doubt> {
  collated = collation.collate(readings(texts))
  find(collated, transcript.transcribe(collated))
}

fn places_in(texts: [Str]) -> List<Text> { doubts_in(texts).map(it => it.place.description()) }

test "a place names its line, its words and its letters" {
  expect places_in(["ANN HOLT", "ANN HOLT"]).is_empty()
  expect places_in(["ANN HOLT\nDIED IN 1843", "ANN H??T\nDIED IN 1848"])
    == ["Line 1, word 2, letters 2–3", "Line 2, word 3, letter 4"]
  expect places_in(["A B C D", "? B ? ?"]) == ["Line 1, word 1", "Line 1, words 3–4"]
}

test "a place says how far along its line it is, counting the spaces" {
  expect doubts_in(["ABCD FGHIJ", "ABCD F??IJ"])[0].place.percent == Span { first: 60, last: 80 }
  expect doubts_in(["ABCD FGHIJ", "ABCD ?GHIJ"])[0].place.percent == Span { first: 50, last: 60 }
}

test "a doubt has the most pressing kind of its letters" {
  expect doubts_in(["1843", "?848"])[0].kind == :disputed
  expect doubts_in(["?843", "?84?"])[0].kind == :unconfirmed
  expect doubts_in(["184?", "184?"])[0].kind == :illegible
  expect doubts_in(["184?", "184?", "184…"])[0].kind == :lost
}

test "a doubt lists who typed what, the commonest first" {
  expect doubts_in(["AGED 38", "AGED 3?", "AGED 3?", "AG…"])[0].variants == [
    Variant { text: "3?", readers: ["Ben", "Cy"] },
    Variant { text: "38", readers: ["Ada"] },
    Variant { text: "…", readers: ["Di"] },
  ]
}

test "every doubtful letter is in just one place" (picks: List<List<u8>>) {
  collated = collation.collate(generated_readings(picks))
  spots = transcript.transcribe(collated)
  listed = find(collated, spots).flat_map(doubt => doubt.spots)
  expect listed.filter(spot => not spot.is_agreed()) == spots.filter(spot => not spot.is_agreed())
}
