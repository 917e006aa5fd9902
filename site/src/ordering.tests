// Readers who take a stone's lines in different orders.
import ./helpers { outcome, readings, study_of }
import ./study
import ./transcript

const down = "John Lee\ndied 1860\nMary Lee\ndied 1870"
const across = "John Lee Mary Lee\ndied 1860 died 1870"

test "a line isn't agreed twice because some read down the columns and some across" {
  expect outcome([down, down, across, across])
    == "Disputed: JOHN LEE MARY LEE\nDIED 1860\n[MARY] [LEE]\nDIED 1870"
}

test "a line isn't agreed twice because its readers have it in different places" {
  (first, second) = ("Ann Lee\ndied 1860\naged 59", "Ann Lee\naged 59\ndied 1860")
  texts: [Text] = [first, first, second, second]
  expect outcome(texts) == "Disputed: ANN LEE\nAGED 59\nDIED 1860\n[AGED] [59]"

  var all = readings(texts)
  for edit reading in all[2..] { reading.is_set_aside = true }
  expect study.of(all).stage == :agreed
}

test "a line isn't agreed twice just because each reader found it worn" {
  downs = ["M?ry", "Ma?y", "Mar?"].map(worn => down.replace("Mary", worn))
  expect outcome([downs[0], downs[1], downs[2], across, across]).starts_with("Disputed")
}

test "three copies need one reader of all three" {
  texts: [Text] = ["RIP\nAnn\nRIP\nJohn", "RIP\nAnn\nJohn\nRIP", "Ann\nRIP\nJohn\nRIP"]
  expect outcome(texts) == "Disputed: RIP\nANN\nRIP\nJOHN\n[RIP]"
}

test "a stretch, another line or a piece of one isn't a sight of the second copy" {
  (first, second) = ("Ann Lee\ndied 1860\naged 59", "Ann Lee\naged 59\ndied 1860")
  for last in ["Ann Lee\n...\ndied 1860\naged 59", "Ann Lee\nwidow\ndied 1860\naged 59"] {
    expect outcome([first, first, second, second, second, last]).ends_with("[AGED] [59]")
  }

  // The search parts D?ED from its year, and lays it under the other DIED.
  early = "John Lee\ndied 1870\ndied 1860\nMary Lee"
  late = "John Lee\ndied 1860\nMary Lee\ndied 1870"
  expect outcome([early, early, late, late.replace("died 1860", "d?ed 1860")])
    .starts_with("Disputed")
}

test "a line that someone saw twice is agreed twice" {
  both = "John Lee\naged 59\nMary Lee\naged 59"
  agreed = "Agreed: {both.upper_ascii()}"
  expect outcome([both, both]) == agreed

  (john, mary) = ("John Lee\naged 59\nMary Lee", "John Lee\nMary Lee\naged 59")
  for seen in [both, "{john}\n???? ??", "{john}\naged 57", "{john}\naged"] {
    expect outcome([john, john, mary, mary, seen]) == agreed
  }
}

test "readers of different parts still agree lines that share a word" {
  (top, foot) = ("John Lee\ndied 1860\nalso Mary\nhis wife", "also Mary\nhis wife\ndied 1870")
  expect outcome([top, top, foot, foot])
    == "Agreed: JOHN LEE\nDIED 1860\nALSO MARY\nHIS WIFE\nDIED 1870"
}

// Some of these share words, and one comes twice.
const stone: [Str] = [
  "IN MEMORY OF", "JOHN LEE", "DIED 1860", "AGED 59", "MARY LEE", "HIS WIFE", "DIED 3 MAY 1872",
  "AGED 59", "RIP",
]

type Habit = move(from: u8, to: u8) | skip(line: u8) | join(line: u8)
type Habits = List<Habit> where it.size <= 3

// Two readers who take the lines alike. Each may find a letter worn.
data Pair { habits: Habits, worn: (u8, u8) }

fn typed_with(habits: [Habit], worn: u8?) -> Text {
  var lines = stone.map(line => "{line}")
  for habit in habits {
    match habit {
      :move(from, to) => {
        line = lines.remove(Int(from) % lines.size)
        lines.insert(Int(to) % (lines.size + 1), line)
      }
      :skip(line) => _ = lines.remove(Int(line) % lines.size)
      :join(_) => {}
    }
  }

  var text = ""
  for number, line in lines {
    is_joined = habits.any(habit => habit is :join(pick) and Int(pick) % lines.size == number)
    text.add("{line}{if is_joined { " " } else { "\n" }}")
  }

  at = Int(worn else return text)
  if text.bytes.get(at) is some('A'..='Z') { "{text[..at]}?{text[at + 1..]}" } else { text }
}

fn count_of(line: Str, text: Str) -> Int {
  words = text.words().list()
  wanted = line.words().list()
  List.filled_by(words.size, at => words[at..].first_items(wanted.size)).count(run => run == wanted)
}

// Only the typing is counted here, so this holds however the readings are lined up.
test "in whatever order two pairs take the lines, none is agreed more often than it's carved" (
  first: Pair,
  second: Pair,
) {
  texts = [first, second].flat_map(
    pair => [pair.worn.0, pair.worn.1].map(worn => typed_with(pair.habits, worn))
  )
  found = study_of(texts)
  if found.stage != :agreed { return }
  for line in stone {
    if [first, second].any(pair => typed_with(pair.habits, none).lines().has(line)) {
      expect count_of(line, transcript.bracketed(found.spots)) <= stone.count(it => it == line)
    }
  }
}
