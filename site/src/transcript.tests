import ./helpers { generated_readings, transcribed }

test "everything that isn't agreed is in brackets" {
  expect transcribed([]) == ""
  expect transcribed(["Ann H?lt\n1843"]) == "[ANN] [H?LT]\n[1843]"
  expect transcribed(["Ann H?lt\n1843", "ann holt\n1848"]) == "ANN H[O]LT\n184[8/3]"
  expect transcribed(["ANNE …", "ANN ..."]) == "ANN[E] […]"
  expect transcribed(["ANNE HOLT", "ANN HOLT"]) == "ANN[E/-] HOLT"
}

test "the commonest rival comes first" { expect transcribed(["3", "8", "3", "8", "8"]) == "[8/3]" }

test "a line break is kept unless most readers leave it out" {
  expect transcribed(["ANN HOLT", "ANN\nHOLT"]) == "ANN\nHOLT"
  expect transcribed(["ANN HOLT", "ANN\nHOLT", "ANN HOLT"]) == "ANN HOLT"
}

test "a reader who starts in the middle of a line doesn't break it" {
  expect transcribed(["MARY ANN HOLT", "HOLT"]) == "[MARY] [ANN] HOLT"
}

test "a line break after a stretch counts, however much the stretch covers" {
  expect transcribed(["OF …\nDIED", "OF …\nDIED", "OF HAW DIED"]) == "OF [HAW]\nDIED"
}

test "a stray letter doesn't take its space with it" {
  expect transcribed(["ANN XHOLT", "ANN HOLT", "ANN HOLT"]) == "ANN HOLT"
}

test "two readers who type the same legible text get that text" (picks: List<u8>) {
  typed = generated_readings([picks])[0].typed.replace("?", "").replace("…", "")
  expect transcribed([typed, typed]) == marks.spell(marks.parse(typed))
}

test "the letters outside brackets are just the agreed ones" (picks: List<List<u8>>) {
  collated = collation.collate(generated_readings(picks))
  var outside = List<Char>(), depth = 0
  for symbol in bracketed(transcribe(collated)).chars {
    match symbol {
      '[' => depth += 1
      ']' => depth -= 1
      else => if depth == 0 and not symbol.is_space() { outside.push(symbol) }
    }
  }

  expect outside
    == collated.verdicts.filter_map(it => if it is :agreed(letter) { letter } else { none })
}
