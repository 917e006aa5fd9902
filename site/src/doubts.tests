import ./helpers { generated_readings, readings }
import ./places { Span }

fn doubts_in(texts: [Text]) -> List<Doubt> {
  collated = collation.collate(readings(texts))
  find(collated, transcript.transcribe(collated))
}

fn places_in(texts: [Text]) -> List<Text> { doubts_in(texts).map(it => it.place.description()) }

test "a place names its line, its words and its letters" {
  expect places_in(["ANN HOLT", "ANN HOLT"]).is_empty()
  expect places_in(["ANN HOLT\nDIED IN 1843", "ANN H??T\nDIED IN 1848"])
    == ["Line 1, word 2, letters 2–3", "Line 2, word 3, letter 4"]
  expect places_in(["A B C D", "? B ? ?"]) == ["Line 1, word 1", "Line 1, words 3–4"]
}

test "a place says how far along its line it is, counting the spaces" {
  expect doubts_in(["ABCD FGHIJ", "ABCD F??IJ"])[0].place.percent == Span { first: 60, last: 80 }
  expect doubts_in(["ABCD FGHIJ", "ABCD ?GHIJ"])[0].place.percent == Span { first: 50, last: 60 }
}

test "a doubt has the most pressing kind of its letters" {
  expect doubts_in(["1843", "?848"])[0].kind == :disputed
  expect doubts_in(["?843", "?84?"])[0].kind == :unconfirmed
  expect doubts_in(["184?", "184?"])[0].kind == :illegible
  expect doubts_in(["184?", "184?", "184…"])[0].kind == :lost
}

test "a doubt lists who typed what, the commonest first" {
  expect doubts_in(["AGED 38", "AGED 3?", "AGED 3?", "AG…"])[0].variants == [
    Variant { text: "3?", readers: ["Ben", "Cy"] },
    Variant { text: "38", readers: ["Ada"] },
    Variant { text: "…", readers: ["Di"] },
  ]
}

test "every doubtful letter is in just one place" (picks: List<List<u8>>) {
  collated = collation.collate(generated_readings(picks))
  spots = transcript.transcribe(collated)
  listed = find(collated, spots).flat_map(doubt => doubt.spots)
  expect listed.filter(spot => not spot.is_agreed()) == spots.filter(spot => not spot.is_agreed())
}

// Finds the places plainly, by cutting the transcription into lines and words.
fn plain_places(spots: [Spot]) -> List<(Place, List<Spot>)> {
  var found = List<(Place, List<Spot>)>()
  for index, line in transcript.split(spots, :new_line) {
    var words_before = 0
    for words in transcript.split(line, :space).chunks_by(word => word.all(it => it.is_agreed())) {
      run = words.flatten()
      numbers = Span { first: words_before + 1, last: words_before + words.size }
      words_before += words.size
      first = run.find_where(spot => not spot.is_agreed()) else continue
      last = run.find_last_where(spot => not spot.is_agreed()) else first
      is_part_of_word = words.size == 1 and last - first + 1 < run.size
      length = line.size + line.count(spot => spot.gap == :space)
      place = Place {
        line: index + 1,
        words: numbers,
        letters: if is_part_of_word { Span { first: first + 1, last: last + 1 } } else { none },
        percent: Span {
          first: offset_in(line, run[first]) * 100 / length,
          last: (offset_in(line, run[last]) + 1) * 100 / length,
        },
      }

      found.push((place, run))
    }
  }

  found
}

fn offset_in(line: [Spot], spot: Spot) -> Int {
  letters = line.count(other => other.column < spot.column)
  letters + line.count(other => other.column <= spot.column and other.gap == :space)
}

test "the places are those that come of cutting up the transcription" (outline: List<Tile>) {
  spots = List.filled_by(outline.size, column => Spot {
    column,
    gap: if column == 0 { :new_line } else { outline[column].gap },
    status: if outline[column].is_agreed { :agreed('A') } else { :unconfirmed('A') },
  })

  expect places.find(outline_of(spots))
      .map(site => (site.place, spots[site.start..site.end].list()))
    == plain_places(spots)
}
