// Readers who take a stone's lines in different orders, or miscount its worn letters.
import ../helpers { agreed_text, outcome, readings, study_of }
import ../study
import ../transcript

const down = "John Lee\ndied 1860\nMary Lee\ndied 1870"
const across = "John Lee Mary Lee\ndied 1860 died 1870"

test "a line isn't agreed twice because some read down the columns and some across" {
  expect outcome([down, down, across, across])
    == "Disputed: JOHN LEE MARY LEE\nDIED 1860\n[MARY] [LEE]\nDIED 1870"
}

test "a line isn't agreed twice because its readers have it in different places" {
  (first, second) = ("Ann Lee\ndied 1860\naged 59", "Ann Lee\naged 59\ndied 1860")
  texts: [Text] = [first, first, second, second]
  expect outcome(texts) == "Disputed: ANN LEE\nAGED 59\nDIED 1860\n[AGED] [59]"

  var all = readings(texts)
  for edit reading in all[2..] { reading.is_set_aside = true }
  expect study.of(all).stage == :agreed
}

test "a line isn't agreed twice just because each reader found it worn" {
  downs = ["M?ry", "Ma?y", "Mar?"].map(worn => down.replace("Mary", worn))
  expect outcome([downs[0], downs[1], downs[2], across, across]).starts_with("Disputed")
}

test "three copies need one reader of all three" {
  texts: [Text] = ["RIP\nAnn\nRIP\nJohn", "RIP\nAnn\nJohn\nRIP", "Ann\nRIP\nJohn\nRIP"]
  expect outcome(texts) == "Disputed: RIP\nANN\nRIP\nJOHN\n[RIP]"
}

test "a stretch, another line or a piece of one isn't a sight of the second copy" {
  (first, second) = ("Ann Lee\ndied 1860\naged 59", "Ann Lee\naged 59\ndied 1860")
  for last in ["Ann Lee\n...\ndied 1860\naged 59", "Ann Lee\nwidow\ndied 1860\naged 59"] {
    expect outcome([first, first, second, second, second, last]).ends_with("[AGED] [59]")
  }

  // The search parts D?ED from its year, and lays it under the other DIED.
  early = "John Lee\ndied 1870\ndied 1860\nMary Lee"
  late = "John Lee\ndied 1860\nMary Lee\ndied 1870"
  expect outcome([early, early, late, late.replace("died 1860", "d?ed 1860")])
    .starts_with("Disputed")
}

test "a line that someone saw twice is agreed twice" {
  both = "John Lee\naged 59\nMary Lee\naged 59"
  agreed = "Agreed: {both.upper_ascii()}"
  expect outcome([both, both]) == agreed

  (john, mary) = ("John Lee\naged 59\nMary Lee", "John Lee\nMary Lee\naged 59")
  for seen in [both, "{john}\n???? ??", "{john}\naged 57", "{john}\naged"] {
    expect outcome([john, john, mary, mary, seen]) == agreed
  }
}

test "readers of different parts still agree lines that share a word" {
  (top, foot) = ("John Lee\ndied 1860\nalso Mary\nhis wife", "also Mary\nhis wife\ndied 1870")
  expect outcome([top, top, foot, foot])
    == "Agreed: JOHN LEE\nDIED 1860\nALSO MARY\nHIS WIFE\nDIED 1870"
}

// Some of these share words, and one comes twice.
const stone: [Str] = [
  "IN MEMORY OF", "JOHN LEE", "DIED 1860", "AGED 59", "MARY LEE", "HIS WIFE", "DIED 3 MAY 1872",
  "AGED 59", "RIP",
]

type Habit = move(from: u8, to: u8) | skip(line: u8) | join(line: u8)
type Habits = List<Habit> where it.size <= 3

// Two readers who take the lines alike. Each may find a letter worn.
data Pair { habits: Habits, worn: (u8, u8) }

fn typed_with(habits: [Habit], worn: u8?) -> Text {
  var lines = stone.map(line => "{line}")
  for habit in habits {
    match habit {
      :move(from, to) => {
        line = lines.remove(Int(from) % lines.size)
        lines.insert(Int(to) % (lines.size + 1), line)
      }
      :skip(line) => _ = lines.remove(Int(line) % lines.size)
      :join(_) => {}
    }
  }

  var text = ""
  for number, line in lines {
    is_joined = habits.any(habit => habit is :join(pick) and Int(pick) % lines.size == number)
    text.add("{line}{if is_joined { " " } else { "\n" }}")
  }

  at = Int(worn else return text)
  if text.bytes.get(at) is some('A'..='Z') { "{text[..at]}?{text[at + 1..]}" } else { text }
}

fn count_of(line: Str, text: Str) -> Int {
  words = text.words().list()
  wanted = line.words().list()
  List.filled_by(words.size, at => words[at..].first_items(wanted.size)).count(run => run == wanted)
}

// Only the typing is counted here, so this holds however the readings are lined up.
test "in whatever order two pairs take the lines, none is agreed more often than it's carved" (
  first: Pair,
  second: Pair,
) {
  texts = [first, second].flat_map(
    pair => [pair.worn.0, pair.worn.1].map(worn => typed_with(pair.habits, worn))
  )
  found = study_of(texts)
  if found.stage != :agreed { return }
  for line in stone {
    if [first, second].any(pair => typed_with(pair.habits, none).lines().has(line)) {
      expect count_of(line, transcript.bracketed(found.spots)) <= stone.count(it => it == line)
    }
  }
}

// Gives the outcomes of every way of handing in four texts under four names.
fn outcomes_of(texts: [Text]) -> List<Text> {
  [[0, 1, 2, 3], [0, 1, 3, 2], [0, 2, 1, 3]].flat_map(
    order => outcome(order.map(at => texts[at])).split_text(" or ").list().map(it => "{it}")
  )
}

test "miscounted worn letters don't add a letter to a name" {
  for found in outcomes_of(["Harriett Lee", "????riett Lee", "Harr???tt Lee", "...arriett Lee"]) {
    expect found == "Agreed: HARRIETT LEE" or found.starts_with("Disputed")
  }
}

test "miscounted worn letters don't add a figure to a year" {
  right = "IN MEMORY OF\nANN LEE\nBORN 26 OCT 1773\nDIED 26 OCT 1856\nAT THE AGE OF 82"
  for found in outcomes_of([
    "In memory of\nAn??ee\nborn 26 Oct 177??\ndied 26 Oct 1856\nat t...age of 82",
    "In memory of\nAnn ...\nborn 26 Oc????73\nd... 26 Oct 1856\nat the age of 82",
    "In memory of\nAnn Le...\nborn 26 Oct 1773\ndied 26...t 1856\nat the age of 82",
    "In memory of\nAnn Lee\nb...n 26 Oct 1773\ndied 26 Oct 185...\nat the age ...2",
  ]) {
    expect found == "Agreed: {right}" or found.starts_with("Disputed")
  }
}

test "copies are agreed once one reader has typed them all legibly, and not before" {
  expect outcome(["Abbott", "Abbo?t", "Abbot?"]) == "Agreed: ABBOTT"
  expect outcome(["Barbara Lee", "Barbara Lee"]) == "Agreed: BARBARA LEE"

  for (whole, first, second, shown) in [
    ("William", "Wil?iam", "Wi?liam", "WIL[L]IAM"),
    ("Coco Lee", "??co Lee", "Co?? Lee", "CO[CO] LEE"),
    ("Barbara", "???bara", "Bar???a", "BAR[BAR]A"),
    ("May 1 1755", "May ? 1755", "May 1 ?755", "MAY 1 [1]755"),
    ("Webb\nborn", "Webb\n?orn", "Web?\nborn", "WEBB\n[B]ORN"),
  ] {
    expect outcome([first, first, second, second]) == "Disputed: {shown}"
    expect outcome([first, first, second, second, whole]) == "Agreed: {whole.upper_ascii()}"
  }
}

// Up to four letters are worn. Their reader types up to four "?"s for them, or else a stretch.
data Wear { at: u8, length: u8, guess: u8 }

fn Wear.on(self, carved: Str) -> Text {
  start = Int(@at) % carved.size
  end = min(start + 1 + Int(@length) % 4, carved.size)
  "{carved[..start]}{if @guess % 5 == 4 { "…" } else { "?".repeat(1 + @guess % 5) }}{carved[end..]}"
}

fn has_in_order(typed: Str, letters: Str) -> Bool {
  var found = 0
  for byte in typed.bytes {
    if letters.bytes.get(found) == byte { found += 1 }
  }

  found == letters.size
}

// Only the typing is looked at here, so this holds however the readings are lined up.
test "however worn letters are miscounted, one reader typed all the copies that are agreed" (
  wear: (Wear, Wear, Wear, Wear),
) {
  for carved in [
    "HARRIETT LEE", "OCT 1773", "9 JULY", "MAY 1 1755", "WEBB\nBORN", "BARBARA", "COCO",
  ] {
    texts = [wear.0, wear.1, wear.2, wear.3].map(it => it.on(carved))
    agreed = agreed_text(study_of(texts)).replace(" ", "").replace("\n", "")
    for start in 0..agreed.size {
      for end in start + 1..=min(start + 3, agreed.size) {
        for copies in 2..=4 {
          run = agreed[start..end].repeat(copies)
          if agreed.contains(run) and not run.has('?') {
            expect texts.any(typed => has_in_order(typed, run))
          }
        }
      }
    }
  }
}
