import ./helpers { generated_readings, readings }

// Writes an agreed letter as itself, a doubtful column as "*" and an empty one as "-".
fn drawn(collation: Collation) -> Text {
  var text = ""
  for verdict in collation.verdicts {
    text.push_char(match verdict {
      :agreed(letter) => letter
      :doubtful => '*'
      :empty => '-'
    })
  }

  text
}

fn verdicts_for(texts: [Text]) -> Text { drawn(collate(readings(texts))) }

test "only the letters that two people saw are agreed" {
  expect verdicts_for([]) == ""
  expect verdicts_for(["Ann"]) == "***"
  expect verdicts_for(["ANN 1843", "ann 1848"]) == "ANN184*"
  expect verdicts_for(["A?N", "A?N"]) == "A*N"
  expect verdicts_for(["JOHN S…", "…N SMITH"]) == "***NS****"
}

test "three partial readings can add up to a whole" {
  expect verdicts_for(["…ARY HOLT", "MA?? HOLT", "MARY H…"]) == "MARYHOLT"
}

test "two readers outvote a stray letter, and three a word that isn't there" {
  expect verdicts_for(["ANNE HOLT", "ANN HOLT"]) == "ANN*HOLT"
  expect verdicts_for(["ANNE HOLT", "ANN HOLT", "ANN HOLT"]) == "ANN-HOLT"
  expect verdicts_for(["IN LOVING MEMORY", "IN MEMORY", "IN MEMORY"]) == "IN******MEMORY"
  expect verdicts_for(["IN LOVING MEMORY", "IN MEMORY", "IN MEMORY", "IN MEMORY"])
    == "IN------MEMORY"
}

test "two people who stop early don't erase the line that a third read" {
  expect verdicts_for(["ANN\nRIP", "ANN", "ANN"]) == "ANN***"
  expect verdicts_for(["ANN\nREST", "ANN", "ANN"]) == "ANN****"
  expect verdicts_for(["ANN\nAGED 9\nRIP", "ANN\nRIP", "ANN\nRIP"]) == "ANN*****RIP"
}

test "three letters at the edge of a line may be a slip, but four aren't" {
  expect verdicts_for(["ANN HOLTBYE", "ANN HOLT", "ANN HOLT", "ANN HOLT"]) == "ANNHOLT---"
  expect verdicts_for(["ANN HOLTBURY", "ANN HOLT", "ANN HOLT", "ANN HOLT"]) == "ANNHOLT****"
  expect verdicts_for(["HOLTBURY ANN", "HOLT ANN", "HOLT ANN", "HOLT ANN"]) == "HOLT----ANN"
}

test "miscounting worn letters isn't a vote against them" {
  expect verdicts_for(["JOHN HALE", "J?N HALE", "J?N HALE"]) == "J**NHALE"
  expect verdicts_for(["JOHN HALE", "JOHN HALE", "J?N HALE", "J?N HALE"]) == "JOHNHALE"
}

test "a reading that's set aside supports nothing" {
  var all = readings(["ANN", "ANN"])
  all[1].is_set_aside = true
  expect drawn(collate(all)) == "***"
}

test "the order in which people came makes no difference" (picks: List<List<u8>>) {
  all = generated_readings(picks)
  expect collate(all) == collate(all.reversed())
}
