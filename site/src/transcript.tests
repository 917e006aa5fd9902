import ./helpers { generated_readings, outcome, readings }
import ./reading

fn combined(texts: [Text]) -> Text { bracketed(transcribe(collation.collate(readings(texts)))) }

test "everything that isn't agreed is in brackets" {
  expect combined([]) == ""
  expect combined(["Ann H?lt\n1843"]) == "[ANN] [H?LT]\n[1843]"
  expect combined(["Ann H?lt\n1843", "ann holt\n1848"]) == "ANN H[O]LT\n184[8/3]"
  expect combined(["ANNE …", "ANN ..."]) == "ANN[E] […]"
  expect combined(["ANNE HOLT", "ANN HOLT"]) == "ANN[E/-] HOLT"
}

test "the commonest rival comes first" { expect combined(["3", "8", "3", "8", "8"]) == "[8/3]" }

test "a line break is kept unless most readers leave it out" {
  expect combined(["ANN HOLT", "ANN\nHOLT"]) == "ANN\nHOLT"
  expect combined(["ANN HOLT", "ANN\nHOLT", "ANN HOLT"]) == "ANN HOLT"
}

test "a reader who starts in the middle of a line doesn't break it" {
  expect combined(["MARY ANN HOLT", "HOLT"]) == "[MARY] [ANN] HOLT"
}

test "a line break after a stretch counts, however much the stretch covers" {
  expect combined(["OF …\nDIED", "OF …\nDIED", "OF HAW DIED"]) == "OF [HAW]\nDIED"
}

test "a stray letter doesn't take its space with it" {
  expect combined(["ANN XHOLT", "ANN HOLT", "ANN HOLT"]) == "ANN HOLT"
}

test "two readers who type the same legible text get that text" (picks: List<u8>) {
  typed = generated_readings([picks])[0].typed.replace("?", "").replace("…", "")
  expect combined([typed, typed]) == marks.spell(marks.parse(typed))
}

test "the letters outside brackets are just the agreed ones" (picks: List<List<u8>>) {
  collated = collation.collate(generated_readings(picks))
  var outside = List<Char>(), depth = 0
  for symbol in bracketed(transcribe(collated)).chars {
    match symbol {
      '[' => depth += 1
      ']' => depth -= 1
      else => if depth == 0 and not symbol.is_space() { outside.push(symbol) }
    }
  }

  expect outside
    == collated.verdicts.filter_map(it => if it is :agreed(letter) { letter } else { none })
}

test "a line, or words at the edge of one, aren't voted out by those who leave them out" {
  for (whole, part, expected) in [
    ("Ann Lee\naged 57", "Ann Lee\naged", "ANN LEE\nAGED [57]"),
    ("Ann Lee\nRIP", "Ann Lee", "ANN LEE\n[RIP]"),
    ("Mrs Ann Lee", "Ann Lee", "[MRS] ANN LEE"),
    ("Ann Lee\naged ??", "Ann Lee\naged", "ANN LEE\nAGED [??]"),
    ("Ann Lee\nRIP\n1860", "Ann Lee 1860", "ANN LEE\n[RIP]\n1860"),
    ("Ann Lees 57", "Ann Lee", "ANN LEE [57]"),
  ] {
    expect combined([whole, part, part]) == expected
  }
}

test "a part that's left out stays, even if it begins or ends like the part beside it" {
  for (whole, part, expected) in [
    ("Ann Lee\nwife", "Ann Lee", "ANN LEE\n[WIFE]"),
    ("Mary Ann Moss", "Moss", "[MARY] [ANN] MOSS"),
    ("born 1850\ndied 1850", "born 1850", "BORN 1850\n[DIED] [1850]"),
    ("... Lee\nwife", "Mary Ann Lee", "MARY ANN LEE\n[WIFE]"),
    ("Ann Lees\nwife", "Ann Lee", "ANN LEE[S]\n[WIFE]"),
  ] {
    expect combined([whole, part, part]) == expected
  }
}

test "a part that's left out stays, even if the word beside it is worn or misread" {
  for (whole, part, expected) in [
    ("Ann Lea\nwife", "Ann Lee", "ANN LEE\n[WIFE]"),
    ("Ann Le?\nwife", "Ann Lee", "ANN LEE\n[WIFE]"),
    ("Ann L...\nwife", "Ann Lee", "ANN LEE\n[WIFE]"),
    ("Ann ...\nwife", "Ann Lee", "ANN LEE\n[WIFE]"),
    ("Mary ...oss", "Moss", "[MARY] MOSS"),
    ("Ann Lee\n... 5", "Ann Lee\naged", "ANN LEE\nAGED [5]"),
    ("Eliza Lee\nwife", "Elza Lee", "ELZA LEE\n[WIFE]"),
    ("Ann Lee\nRIP", "Ann Lees", "ANN LEES\n[RIP]"),
    ("Ann Lee\nage 57", "Ann Lee\naged", "ANN LEE\nAGED [57]"),
    // Only the two who left out MRS can say what comes before the J, and they began a line there.
    ("Mrs Anne", "Janne", "[MRS]\nJANNE"),
  ] {
    expect combined([whole, part, part]) == expected
  }
}

test "a partial reading isn't taken to have misread a word, if it fits exactly elsewhere" {
  expect combined(["A 1857 A\nA A ANN\n1857 AN", "1857\nANN"])
    == "[A] 1857 [A]\n[A] [A] ANN\n[1857] [AN]"
  expect combined(["A\nA A", "A A", "A A"]) == "[A]\nA A"
  expect combined(["5 A\nLEE A LEE", "A\nA", "A\nA"]) == "[5] A\n[LEE] A [LEE]"

  part = "A\nLEE\n1857"
  expect combined(["LEE\n1857 A A AN\nLEE\nA 1857 A", part, part]).starts_with("[LEE]\n[1857] ")
}

test "a slip within a word, or a word in the middle of a line, is still voted on" {
  expect combined(["Ann Lees", "Ann Lee", "Ann Lee"]) == "ANN LEE"
  expect combined(["Ann\nXLee", "Ann\nLee", "Ann\nLee"]) == "ANN\nLEE"
  expect combined(["Ann M Lee", "Ann Lee", "Ann Lee"]) == "ANN LEE"

  // The line doesn't end at a word just because one reader stopped there.
  expect combined(["Ann M Lee", "Ann M", "Ann Lee", "Ann Lee"]) == "ANN [M/-] LEE"
}

test "a place that both readers marked illegible isn't agreed, however they marked it" {
  expect combined(["died 18**", "died 18__"]) == "DIED 18[??]"

  ways: [Str] = ["Ann . . . Lee", "Ann .. Lee", "Ann --- Lee", "Ann (Illegible) Lee"]
  for first in ways {
    for second in ways { expect combined([first, second]) == "ANN […] LEE" }
  }

  expect combined(["R.I.P. 1799--1862", "R.I.P. 1799--1862"]) == "R I P 1799 1862"
}

test "those who begin or stop within a double letter don't vote against it" {
  for (whole, part, expected) in [
    ("Abbott", "...bott", "[AB]BOTT"),
    ("Abbott", "Abbot...", "ABBOT[T]"),
    ("Abbott Lee", "Abbot ...", "ABBOT[T] [LEE]"),
    ("Abbottson", "Abbot", "ABBOT[TSON]"),
    ("Ann Lee Lee", "Ann Lee", "ANN LEE [LEE]"),
    ("Ann Ann Lee", "Ann Lee", "[ANN] ANN LEE"),
  ] {
    expect combined([whole, part, part]) == expected
  }
}

test "those who stop early don't vote against a word that's like the one beside it" {
  expect combined(["A A A A", "A", "A", "A A", "A A"]) == "A [A] [A] [A]"
  expect combined(["1\n11 1", "1", "1", "11 1", "11", "1"]) == "1\n11 1"
}

test "the word illegible, however it's set off, isn't agreed as part of the inscription" {
  for typed in ["Ann illegible Lee", "Ann [ illegible ] Lee", "Ann <Illegible> Lee"] {
    expect combined([typed, typed]) == "ANN […] LEE"
  }
}

test "an accent on an illegible mark isn't agreed as a letter" {
  expect combined(["Zo?\u{308}", "Zo?\u{308}"]) == "ZO[?]"
}

test "a year that ends in two hyphens is worn, and no vote against its figures" {
  texts: [Text] = ["died 18--", "died 18--", "died 1860", "died 1860"]
  expect outcome(texts[..2]) == "Disputed: DIED 18[…]"
  expect outcome(texts[..3]) == "Disputed: DIED 18[60]"
  expect outcome(texts) == "Agreed: DIED 1860"
}

test "two hyphens between words, or apart from them, are still punctuation" {
  expect outcome(["R.I.P. 1799--1862", "R.I.P. 1799--1862"]) == "Agreed: R I P 1799 1862"
  expect outcome(["Ann Lee -- died 1860", "Ann Lee -- died 1860"]) == "Agreed: ANN LEE DIED 1860"
}

test "a hash, and the word unreadable, aren't agreed as part of the inscription" {
  expect outcome(["died 18##", "died 18##"]) == "Disputed: DIED 18[??]"
  expect outcome(["Ann [unreadable] Lee", "Ann Unreadable Lee"]) == "Disputed: ANN […] LEE"
}

test "rivals keep their order however often a reader's name is changed" {
  var given = readings(["48", "43"])
  for name in ["Wyn", "Zoe", "Abe"] {
    given[0] = given[0].renamed_to(reading.Reader { name })
    expect bracketed(transcribe(collation.collate(given))) == "4[8/3]"
  }
}

test "a transcription is the same when its readers swap names" (picks: List<List<u8>>) {
  given = generated_readings(picks)
  swapped = List.filled_by(given.size, i => given[i].renamed_to(given[given.size - 1 - i].reader))
  expect transcribe(collation.collate(swapped)) == transcribe(collation.collate(given))
}
