// Letters and words that come twice running, on the stone or by a reader's slip.
import ./helpers { readings }
import ./study
import ./transcript

// Gives a card's stage and its transcription, having tried every text under every reader's name.
fn outcome(texts: [Str]) -> Text {
  var outcomes = List<Text>()
  for turn in 0..texts.size {
    turned = texts[turn..] + texts[..turn]
    for order in [turned, turned.reversed()] {
      found = study.of(readings(order))
      outcomes.push_unique("{found.stage.label}: {transcript.bracketed(found.spots)}")
    }
  }

  outcomes.join(" or ")
}

fn headings(texts: [Str]) -> List<Text> {
  study.of(readings(texts)).doubts.map(doubt => doubt.heading())
}

test "a letter that one reader doubled is outvoted, though another left out a line" {
  for second in ["John Abbot", "...\nJohn Abbot"] {
    expect outcome(["In memory of\nJohn Abbot", second, "In memory of\nJohn Abbott"])
      == "Agreed: IN MEMORY OF\nJOHN ABBOT"
  }

  expect outcome(["John Abbot\nRIP", "John Abbot\n...", "John Abbott\nRIP"])
    == "Agreed: JOHN ABBOT\nRIP"
}

test "a double letter that two readers saw is agreed" {
  expect outcome(["In memory of\nJohn Abbott", "John Abbott", "In memory of\nJohn Abbot"])
    == "Agreed: IN MEMORY OF\nJOHN ABBOTT"
}

test "a figure that one reader doubled is outvoted" {
  expect outcome([
    "In memory of\nAnn Lee\ndied 8 May 1836",
    "Ann Lee\ndied 8 May 1836",
    "In memory of\nAnn Lee\ndied 8 May 11836",
  ]) == "Agreed: IN MEMORY OF\nANN LEE\nDIED 8 MAY 1836"
  expect outcome(["died 1 May 1848", "1 May 1848", "died 11 May 1848"]) == "Agreed: DIED 1 MAY 1848"
}

test "a stretch beside a figure may hide another, so it's no vote against one" {
  texts: [Str] = ["died 1 May 1848", "... 1 May 1848", "died 11 May 1848"]
  expect outcome(texts) == "Disputed: DIED [1/-]1 MAY 1848"
  expect headings(texts) == ["Line 1, word 2, letter 1: readers differ"]
}

test "two readers of a single figure against two of a double one is a dispute" {
  texts: [Str] = ["died 1 May 1848", "1 May 1848", "died 11 May 1848", "died 11 May 1848"]
  expect outcome(texts) == "Disputed: DIED 1[1/-] MAY 1848"
  expect headings(texts) == ["Line 1, word 2, letter 2: readers differ"]
}

test "a word that one reader doubled at the edge of a line has one reader" {
  texts: [Str] = ["Ann Lee\naged 46\nRIP", "Ann Lee\nRIP", "Ann Lee\naged 46\nRIP RIP"]
  expect outcome(texts) == "Disputed: ANN LEE\nAGED 46\nRIP [RIP]"
  expect study.of(readings(texts)).doubts.map(doubt => doubt.detail())
    == ["left out (Ada, Ben) · RIP (Cy)"]
}

test "two readers' single letters don't add up to a double one" {
  expect outcome(["John Abbott", "John Abbot...", "John ...t"]) == "Disputed: JOHN ABBOT[T]"
  expect outcome(["Abbo??", "Abbot...", "Abbot...", "...t", "...t"]) == "Disputed: ABBOT[T]"
}

test "two readers' single words don't add up to a double one" {
  expect outcome(["Ann Lee\nLee Hall", "Ann Lee", "Lee Hall"]) == "Disputed: ANN LEE\n[LEE] HALL"
}

test "an illegible letter fills one place of a double" {
  expect outcome(["died 11 May 1848", "died 1? May 1848", "died ?1 May 1848"])
    == "Agreed: DIED 11 MAY 1848"
}

test "a letter that ends one word and begins the next isn't doubled" {
  expect outcome(["Ann Nash", "Ann ...", "... Nash"]) == "Agreed: ANN NASH"
  expect outcome(["Ann Nash", "Ann...", "...Nash"]) == "Agreed: ANN NASH"
}
