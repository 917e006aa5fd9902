// Letters and words that come twice running, on the stone or by a reader's slip.
import ../helpers { agreed_text, outcome, study_of, transcribed }
import ../transcript

fn headings(texts: [Text]) -> List<Text> { study_of(texts).doubts.map(doubt => doubt.heading()) }

test "a letter that one reader doubled is outvoted, though another left out a line" {
  for second in ["John Abbot", "...\nJohn Abbot"] {
    expect outcome(["In memory of\nJohn Abbot", second, "In memory of\nJohn Abbott"])
      == "Agreed: IN MEMORY OF\nJOHN ABBOT"
  }

  expect outcome(["John Abbot\nRIP", "John Abbot\n...", "John Abbott\nRIP"])
    == "Agreed: JOHN ABBOT\nRIP"
}

test "a doubled letter doesn't send a reader's word to another line that has it too" {
  whole = "In memory of\nJohn Abbot\ntailor of York\nRIP"
  expect outcome([whole, "In memory of\nRIP", whole.replace("memory of", "memory oof")])
    == "Agreed: {whole.upper_ascii()}"
}

test "a slip may mislead the alignment of a lone line, but isn't agreed" {
  whole = copied(1, "JOHN ABBOTT")
  found = study_of([whole, "...\nJOHN ABBOTT", copied(1, "JOHNN ABBOTT")])
  expect found.stage == :disputed
  expect transcript.bracketed(found.spots).lines()[1] == "JOH[N/-]N ABBOTT"
}

test "a double letter that two readers saw is agreed" {
  expect outcome(["In memory of\nJohn Abbott", "John Abbott", "In memory of\nJohn Abbot"])
    == "Agreed: IN MEMORY OF\nJOHN ABBOTT"
}

test "a figure that one reader doubled is outvoted" {
  expect outcome([
    "In memory of\nAnn Lee\ndied 8 May 1836",
    "Ann Lee\ndied 8 May 1836",
    "In memory of\nAnn Lee\ndied 8 May 11836",
  ]) == "Agreed: IN MEMORY OF\nANN LEE\nDIED 8 MAY 1836"
  expect outcome(["died 1 May 1848", "1 May 1848", "died 11 May 1848"]) == "Agreed: DIED 1 MAY 1848"
}

test "a stretch beside a figure may hide another, so it's no vote against one" {
  texts: [Text] = ["died 1 May 1848", "... 1 May 1848", "died 11 May 1848"]
  expect outcome(texts) == "Disputed: DIED [1/-] 1 MAY 1848"
  expect headings(texts) == ["Line 1, word 2: readers differ"]
}

test "two readers of a single figure against two of a double one is a dispute" {
  texts: [Text] = ["died 1 May 1848", "1 May 1848", "died 11 May 1848", "died 11 May 1848"]
  expect outcome(texts) == "Disputed: DIED 1[1/-] MAY 1848"
  expect headings(texts) == ["Line 1, word 2, letter 2: readers differ"]
}

test "a word that one reader doubled at the edge of a line has one reader" {
  texts: [Text] = ["Ann Lee\naged 46\nRIP", "Ann Lee\nRIP", "Ann Lee\naged 46\nRIP RIP"]
  expect outcome(texts) == "Disputed: ANN LEE\nAGED 46\nRIP [RIP]"
  expect study_of(texts).doubts.map(doubt => doubt.detail()) == ["left out (Ada, Ben) · RIP (Cy)"]
}

test "two readers' single letters don't add up to a double one" {
  expect outcome(["John Abbott", "John Abbot...", "John ...t"]) == "Disputed: JOHN ABBOT[T]"
  expect outcome(["Abbo??", "Abbot...", "Abbot...", "...t", "...t"]) == "Disputed: ABBOT[T]"
}

test "two readers' single words don't add up to a double one" {
  expect outcome(["Ann Lee\nLee Hall", "Ann Lee", "Lee Hall"]) == "Disputed: ANN LEE\n[LEE] HALL"
}

test "an illegible letter fills one place of a double" {
  expect outcome(["died 11 May 1848", "died 1? May 1848", "died ?1 May 1848"])
    == "Agreed: DIED 11 MAY 1848"
}

test "a misread letter fills a place too, but a piece of the next word doesn't" {
  expect outcome(["aged 11", "aged 17", "aged 71"]) == "Agreed: AGED 11"
  expect outcome(["RIP RIP", "RIP R...", "... RIP"]) == "Agreed: RIP RIP"
  expect outcome(["born born 22 May", "born 22...May", "born 22 May"])
    == "Disputed: BORN [B/2][O/2][RN] 22 MAY"
}

test "two readers' double letters don't add up to a triple one" {
  expect outcome(["1888", "188...", "...88"]) == "Disputed: 188[8]"
}

test "a word isn't doubled just because one reader left out what comes between" {
  expect outcome(["Mary wife of\nof York", "Mary wife of\nJohn Lee", "John Lee\nof York"])
    == "Agreed: MARY WIFE OF\nJOHN LEE\nOF YORK"
  expect outcome(["119", "18...", "...819"]) == "Agreed: 1819"
}

test "a letter that ends one word and begins the next isn't doubled" {
  expect outcome(["Ann Nash", "Ann ...", "... Nash"]) == "Agreed: ANN NASH"
  expect outcome(["Ann Nash", "Ann...", "...Nash"]) == "Agreed: ANN NASH"
}

test "those who begin or stop within a double letter don't vote against it" {
  for (whole, part, expected) in [
    ("Abbott", "...bott", "[AB]BOTT"),
    ("Abbott", "Abbot...", "ABBOT[T]"),
    ("Abbott Lee", "Abbot ...", "ABBOT[T] [LEE]"),
    ("Abbottson", "Abbot", "ABBOT[TSON]"),
    ("Ann Lee Lee", "Ann Lee", "ANN LEE [LEE]"),
    ("Ann Ann Lee", "Ann Lee", "[ANN] ANN LEE"),
  ] {
    expect transcribed([whole, part, part]) == expected
  }
}

test "those who stop early don't vote against a word that's like the one beside it" {
  expect transcribed(["A A A A", "A", "A", "A A", "A A"]) == "A [A] [A] [A]"
  expect transcribed(["1\n11 1", "1", "1", "11 1", "11", "1"]) == "1\n11 1"
}

// It has doubles of its own, lone figures, and lines that begin or end like their neighbors.
const stone: [Str] = [
  "IN MEMORY OF", "JOHN ABBOTT", "TAILOR OF THIS PARISH", "BORN 11 JUNE 1800", "DIED 1 MAY 1848",
  "4 CHILDREN LIE HERE", "THE ELDEST AGED 9", "RIP",
]

type Copying = typed | left_out | dotted
type OtherLines = List<Copying> where it.size <= 8

// The stone as someone typed it who had `text` for one line, and may have skipped any other.
fn copied(line: Int, text: Str, others: [Copying] = []) -> Text {
  var lines = List<Text>()
  for index, carved in stone {
    if index == line {
      lines.push(text)
      continue
    }

    match others.get(index) else :typed {
      :typed => lines.push(carved)
      :dotted => lines.push("...")
      :left_out => {}
    }
  }

  lines.join("\n")
}

// After a stretch, the search would sooner give a line with any slip in it a place of its own than
// pass over this many lines. That's a limit of the alignment, and leaves the card disputed.
fn may_mislead(line: Int, others: [Copying]) -> Bool {
  others.first_items(line).has(:dotted) and others.count(it => it == :left_out) >= 5
}

test "a doubled letter is voted on alike, whatever other lines a reader leaves out" (
  line_pick: u8,
  letter_pick: u8,
  others: OtherLines,
) {
  line = Int(line_pick) % stone.size
  right = stone[line]
  at = Int(letter_pick) % right.size
  if right[at] == ' ' { return }
  wrong = "{right[..at + 1]}{right[at..]}"
  (whole, part, slip) = (copied(line, right), copied(line, right, others), copied(line, wrong))

  for texts in [[whole, part, slip], [whole, whole, copied(line, wrong, others)]] {
    found = study_of(texts)
    expect not agreed_text(found).contains(wrong)
    if may_mislead(line, others) and found.stage == :disputed { return }
    expect transcript.bracketed(found.spots) == whole
  }

  tied = study_of([whole, part, slip, slip])
  expect tied.doubts.map(doubt => (doubt.place.line, doubt.kind)) == [(line + 1, :disputed)]
  expect tied.spots.count(spot => not spot.is_agreed()) == 1
}

test "a doubled word is outvoted within a line, and in doubt at its edge" (
  line_pick: u8,
  word_pick: u8,
  others: OtherLines,
) {
  line = Int(line_pick) % stone.size
  right = stone[line]
  words = right.split(' ').list()
  at = Int(word_pick) % words.size
  wrong = (words[..at + 1] + words[at..]).map(word => "{word}").join(" ")
  (whole, slip) = (copied(line, right), copied(line, wrong))

  found = study_of([whole, copied(line, right, others), slip])
  expect not agreed_text(found).contains(wrong)
  if may_mislead(line, others) and found.stage == :disputed { return }

  shown = transcript.bracketed(found.spots)
  if 0 < at < words.size - 1 and words[at].size < 3 {
    expect shown == whole
  } else if 0 < at < words.size - 1 {
    // It takes a third reader to outvote this many letters.
    extra = words[at].chars.list().map(letter => "[-/{letter}]").join("")
    expect shown.cut_text("{extra} ") is (before, some(after)) and "{before}{after}" == whole
    settled = study_of([whole, copied(line, right, others), slip, whole])
    expect transcript.bracketed(settled.spots) == whole
  } else {
    // The extra word may get a line to itself, since the others began or ended theirs without it.
    (word, flat) = (words[at], shown.replace("\n", " "))
    expect flat.replace("[{word}] {word}", word).replace("{word} [{word}]", word)
      == whole.replace("\n", " ")
    expect flat.contains("[{word}]")
  }
}

type Glimpse = clear | illegible | stretch
type Glimpses = List<Glimpse> where it.size <= 4
type Readers = List<Glimpses> where it.size <= 6

fn Glimpse.of(self, unit: Str) -> Text {
  match self {
    :clear => unit
    :illegible => "?".repeat(unit.size)
    :stretch => "…"
  }
}

// Only the typing is counted here, so this holds however the readings are lined up.
test "no more copies of a letter or a word are agreed than two readers each typed" (
  readers: Readers,
) {
  for (unit, gap) in [("T", ""), ("1", " "), ("RIP", " "), ("RIP", "\n")] {
    texts = readers.map(glimpses => glimpses.map(glimpse => glimpse.of(unit)).join(gap))
    agreed = agreed_text(study_of(texts))
    for copies in 2..=4 {
      if agreed.contains(List.filled(copies, "{unit}").join(gap)) {
        expect readers.count(glimpses => glimpses.count(it => it != :stretch) >= copies) >= 2
      }
    }
  }
}
