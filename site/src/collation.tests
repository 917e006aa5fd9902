import ./helpers { generated_readings, readings }

// Writes an agreed letter as itself, a doubtful column as "*" and an empty one as "-".
fn outcome(collation: Collation) -> Text {
  var text = ""
  for verdict in collation.verdicts {
    text.push_char(match verdict {
      :agreed(letter) => letter
      :doubtful => '*'
      :empty => '-'
    })
  }

  text
}

fn outcome_of(texts: [Str]) -> Text { outcome(collate(readings(texts))) }

test "only the letters that two people saw are agreed" {
  expect outcome_of([]) == ""
  expect outcome_of(["Ann"]) == "***"
  expect outcome_of(["ANN 1843", "ann 1848"]) == "ANN184*"
  expect outcome_of(["A?N", "A?N"]) == "A*N"
  expect outcome_of(["JOHN S…", "…N SMITH"]) == "***NS****"
}

test "three partial readings can add up to a whole" {
  expect outcome_of(["…ARY HOLT", "MA?? HOLT", "MARY H…"]) == "MARYHOLT"
}

test "two readers outvote a stray letter, and three a word that isn't there" {
  expect outcome_of(["ANNE HOLT", "ANN HOLT"]) == "ANN*HOLT"
  expect outcome_of(["ANNE HOLT", "ANN HOLT", "ANN HOLT"]) == "ANN-HOLT"
  expect outcome_of(["IN LOVING MEMORY", "IN MEMORY", "IN MEMORY"]) == "IN******MEMORY"
  expect outcome_of(["IN LOVING MEMORY", "IN MEMORY", "IN MEMORY", "IN MEMORY"]) == "IN------MEMORY"
}

test "two people who stop early don't erase the line that a third read" {
  expect outcome_of(["ANN\nRIP", "ANN", "ANN"]) == "ANN***"
  expect outcome_of(["ANN\nREST", "ANN", "ANN"]) == "ANN****"
  expect outcome_of(["ANN\nAGED 9\nRIP", "ANN\nRIP", "ANN\nRIP"]) == "ANN*****RIP"
}

test "three letters at the edge of a line may be a slip, but four aren't" {
  expect outcome_of(["ANN HOLTBYE", "ANN HOLT", "ANN HOLT", "ANN HOLT"]) == "ANNHOLT---"
  expect outcome_of(["ANN HOLTBURY", "ANN HOLT", "ANN HOLT", "ANN HOLT"]) == "ANNHOLT****"
  expect outcome_of(["HOLTBURY ANN", "HOLT ANN", "HOLT ANN", "HOLT ANN"]) == "HOLT----ANN"
}

test "miscounting worn letters isn't a vote against them" {
  expect outcome_of(["JOHN HALE", "J?N HALE", "J?N HALE"]) == "J**NHALE"
  expect outcome_of(["JOHN HALE", "JOHN HALE", "J?N HALE", "J?N HALE"]) == "JOHNHALE"
}

test "a reading that's set aside supports nothing" {
  var all = readings(["ANN", "ANN"])
  all[1].is_set_aside = true
  expect outcome(collate(all)) == "***"
}

test "the order in which people came makes no difference" (picks: List<List<u8>>) {
  all = generated_readings(picks)
  expect collate(all) == collate(all.reversed())
}
