// Readers who leave things out, and when that's a vote against them.
import ./helpers { study_of, transcribed }
import ./transcript

test "a line, or words at the edge of one, aren't voted out by those who leave them out" {
  for (whole, part, expected) in [
    ("Ann Lee\naged 57", "Ann Lee\naged", "ANN LEE\nAGED [57]"),
    ("Ann Lee\nRIP", "Ann Lee", "ANN LEE\n[RIP]"),
    ("Mrs Ann Lee", "Ann Lee", "[MRS] ANN LEE"),
    ("Ann Lee\naged ??", "Ann Lee\naged", "ANN LEE\nAGED [??]"),
    ("Ann Lee\nRIP\n1860", "Ann Lee 1860", "ANN LEE\n[RIP]\n1860"),
    ("Ann Lees 57", "Ann Lee", "ANN LEE [57]"),
  ] {
    expect transcribed([whole, part, part]) == expected
  }
}

test "a part that's left out stays, even if it begins or ends like the part beside it" {
  for (whole, part, expected) in [
    ("Ann Lee\nwife", "Ann Lee", "ANN LEE\n[WIFE]"),
    ("Mary Ann Moss", "Moss", "[MARY] [ANN] MOSS"),
    ("born 1850\ndied 1850", "born 1850", "BORN 1850\n[DIED] [1850]"),
    ("... Lee\nwife", "Mary Ann Lee", "MARY ANN LEE\n[WIFE]"),
    ("Ann Lees\nwife", "Ann Lee", "ANN LEE[S]\n[WIFE]"),
  ] {
    expect transcribed([whole, part, part]) == expected
  }
}

test "a part that's left out stays, even if the word beside it is worn or misread" {
  for (whole, part, expected) in [
    ("Ann Lea\nwife", "Ann Lee", "ANN LEE\n[WIFE]"),
    ("Ann Le?\nwife", "Ann Lee", "ANN LEE\n[WIFE]"),
    ("Ann L...\nwife", "Ann Lee", "ANN LEE\n[WIFE]"),
    ("Ann ...\nwife", "Ann Lee", "ANN LEE\n[WIFE]"),
    ("Mary ...oss", "Moss", "[MARY] MOSS"),
    ("Ann Lee\n... 5", "Ann Lee\naged", "ANN LEE\nAGED [5]"),
    ("Eliza Lee\nwife", "Elza Lee", "ELZA LEE\n[WIFE]"),
    ("Ann Lee\nRIP", "Ann Lees", "ANN LEES\n[RIP]"),
    ("Ann Lee\nage 57", "Ann Lee\naged", "ANN LEE\nAGED [57]"),
    // Only the two who left out MRS can say what comes before the J, and they began a line there.
    ("Mrs Anne", "Janne", "[MRS]\nJANNE"),
  ] {
    expect transcribed([whole, part, part]) == expected
  }
}

test "a partial reading isn't taken to have misread a word, if it fits exactly elsewhere" {
  expect transcribed(["A 1857 A\nA A ANN\n1857 AN", "1857\nANN"])
    == "[A] 1857 [A]\n[A] [A] ANN\n[1857] [AN]"
  expect transcribed(["A\nA A", "A A", "A A"]) == "[A]\nA A"
  expect transcribed(["5 A\nLEE A LEE", "A\nA", "A\nA"]) == "[5] A\n[LEE] A [LEE]"

  part = "A\nLEE\n1857"
  expect transcribed(["LEE\n1857 A A AN\nLEE\nA 1857 A", part, part]).starts_with("[LEE]\n[1857] ")
}

test "a slip within a word, or a word in the middle of a line, is still voted on" {
  expect transcribed(["Ann Lees", "Ann Lee", "Ann Lee"]) == "ANN LEE"
  expect transcribed(["Ann\nXLee", "Ann\nLee", "Ann\nLee"]) == "ANN\nLEE"
  expect transcribed(["Ann M Lee", "Ann Lee", "Ann Lee"]) == "ANN LEE"

  // The line doesn't end at a word just because one reader stopped there.
  expect transcribed(["Ann M Lee", "Ann M", "Ann Lee", "Ann Lee"]) == "ANN [M/-] LEE"
}

data Excerpt { start: u8, length: u8 }
data CarvedLine { picks: List<u8>, excerpts: (Excerpt, Excerpt) }

// Many of these begin or end alike, so that a partial reading is easily lined up wrongly.
fn CarvedLine.words(self) -> List<Text> {
  words = ["A", "AN", "ANN", "AGED", "LEE", "WIFE", "OF", "RIP", "5", "57", "1857"]
  @picks.first_items(4).map(pick => "{words[Int(pick) % words.size]}")
}

// Leaves off any number of words from the start of a line, and from its end.
fn Excerpt.of(self, words: [Text]) -> List<Text> {
  rest = words[Int(@start) % (words.size + 1)..]
  rest[..Int(@length) % (rest.size + 1)]
}

fn set_out(lines: [List<Text>]) -> Text {
  lines.filter(words => not words.is_empty()).map(words => words.join(" ")).join("\n")
}

test "readers who leave out lines, or the ends of lines, erase nothing that another saw" (
  carved: List<CarvedLine>,
) {
  lines = carved.first_items(4)
  whole = set_out(lines.map(line => line.words()))
  part = set_out(lines.map(line => line.excerpts.0.of(line.words())))
  other_part = set_out(lines.map(line => line.excerpts.1.of(line.words())))

  texts: [Text] = [whole, part, part, other_part]
  for found in [study_of(texts[..3]), study_of(texts)] {
    expect transcript.bracketed(found.spots).replace("[", "").replace("]", "") == whole
  }

  expect study_of(texts[..3]).agreed_letters() == marks.parse(part).size
}
