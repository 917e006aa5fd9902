import time
import ./helpers { study_of }

test "a card moves on as its readings come in, and can move back" {
  texts: [Text] = ["AGED 38", "AGED 33", "AGED 38", "AGED 33"]
  expect List.filled_by(5, count => study_of(texts[..count]).stage)
    == [:unread, :read_once, :disputed, :agreed, :disputed]
}

test "people who all find a stone illegible haven't agreed it" {
  expect study_of(["…", "…", "…"]).stage == :disputed
  expect study_of(["ANN ?", "ANN ?", "ANN ?"]).stage == :disputed
}

test "the share that's agreed is rounded down" {
  expect study_of([]).agreed_percent() == 0
  expect study_of(["ANN"]).agreed_percent() == 0
  expect study_of(["ANN", "AN?"]).agreed_percent() == 66
}

test "dates that don't add up are flagged, and stay as they're carved" {
  found = study_of(["1801-1860 aged 39", "1801-1860 aged 39", "1801-1860 aged 59"])
  expect found.stage == :agreed
  expect transcript.bracketed(found.spots) == "1801 1860 AGED 39"
  expect found.flags.map(flag => flag.reader) == [none]
}

test "adding up doesn't settle a dispute" {
  found = study_of(["1801-1860 aged 59", "1801-1860 aged 39"])
  expect transcript.bracketed(found.spots) == "1801 1860 AGED [5/3]9"
  expect found.findings.map(finding => finding.outcome) == [:unchecked]
  expect found.flags.map(flag => flag.reader) == ["Ben"]
}

test "a year that's in dispute isn't replaced by another on the stone" {
  texts: [Text] = [
    "born 1801 married 1825 died 1860 aged 59",
    "born 1800 married 1825 died 1860 aged 59",
  ]
  expect study_of(texts).flags.is_empty()
}

test "a first reading's dates are checked at once" {
  expect study_of(["1801-1860 aged 39"]).flags.map(flag => flag.reader) == ["Ada"]
}

test "a slip that has been outvoted is no longer flagged" {
  expect study_of(["1801-1860 aged 39", "1801-1860 aged 59", "1801-1860 aged 59"]).flags.is_empty()
}

test "a stray space in a second reading doesn't take the flag away" {
  found = study_of(["1801-1860 aged 40", "1801-18 60 aged 40"])
  expect found.stage == :agreed
  expect found.flags.map(flag => flag.text)
    == study_of(["1801-1860 aged 40"]).flags.map(flag => flag.text)
}

test "a second reading of the same letters keeps each flag, however it's spaced" (
  changes: List<u8>,
) {
  typed = "Ann born 3 May 1801 died 31 April 1860 also Mary 1805 1870 aged 40"
  var respaced = "{typed}"
  for change in changes.first_items(4) {
    at = Int(change) % respaced.size
    (before, after) = (respaced[..at], respaced[at..])
    respaced = "{before}{after.strip_prefix(" ") else " {after}"}"
  }

  (once, twice) = (study_of([typed]), study_of([typed, respaced]))
  expect once.flags.size == 2 and twice.stage == :agreed
  for flag in once.flags { expect twice.flags.any(it => it.text == flag.text) }
}

test "a reader's spacing isn't used where they couldn't see it" {
  for partial in ["1801-1860 aged ... 9", "9"] {
    expect study_of(["1801-1860 aged 59", "1801-1860 aged 59", partial]).flags.is_empty()
  }
}

type YearsOut = Int where -2 <= it <= 2

// The calendar is the library's, and the age is counted by birthdays.
test "a typed age is flagged just if it's wrong, and the letters stay as they were typed" (
  start: u16,
  days: u16,
  error: YearsOut,
) {
  born = time.Date.of(1753, 1, 1)?.plus_days(start) else panic("it's in range")
  died = born.plus_days(days) else panic("it's in range")
  age = birthdays_between(born, died) + error
  if age < 0 { return }

  typed = "BORN {date_text(born)}\nDIED {date_text(died)}\nAGED {age}"
  (once, twice) = (study_of([typed]), study_of([typed, typed]))
  expect once.flags.map(flag => flag.source())
    == if error == 0 { [] } else { ["In the reading by Ada"] }
  expect twice.flags.map(flag => flag.source())
    == if error == 0 { [] } else { ["In the agreed letters"] }
  expect transcript.bracketed(twice.spots) == typed
}

fn date_text(date: time.Date) -> Text {
  "{date.day} {time.month_names[date.month - 1].upper_ascii()} {date.year}"
}

fn birthdays_between(born: time.Date, died: time.Date) -> Int {
  var count = 0
  for year in born.year + 1..=died.year {
    if (year, born.month, born.day) <= (died.year, died.month, died.day) { count += 1 }
  }

  count
}

type Slip = question_mark | stretch | wrong_letter | missed_letter | extra_letter
data Damage { slip: Slip, at: u8, length: u8 }

// Spoils one of the letters inside a word, or with a stretch, several.
fn damaged(word: Str, damage: Damage) -> Text {
  at = 1 + Int(damage.at) % (word.size - 2)
  (before, after) = (word[..at], word[at + 1..])
  match damage.slip {
    :question_mark => "{before}?{after}"
    :stretch => "{before}…{after[Int(damage.length) % (after.size + 1)..]}"
    :wrong_letter => "{before}Z{after}"
    :missed_letter => "{before}{after}"
    :extra_letter => "{before}Z{word[at..]}"
  }
}

test "three readers who slip in different words recover the whole stone" (
  damages: List<(u8, Damage)>,
) {
  words: [Str] = [
    "HERE", "LIETH", "HANNAH", "BELL", "WHO", "DIED", "MARCH", "1811", "AGED", "111", "YEARS",
  ]
  texts = List.filled_by(3, reader => {
    var typed = words.map(word => "{word}")
    for index, (who, damage) in damages.first_items(words.size) {
      if Int(who) % 3 == reader { typed[index] = damaged(words[index], damage) }
    }

    typed.join(" ")
  })

  // Each Z loses by two to one, and stays in doubt if its reader typed three or more.
  found = study_of(texts)
  strays = texts.map(text => text.bytes.count(byte => byte == 'Z'))
  expect found.spots.count(spot => not spot.is_agreed()) == strays.filter(count => count >= 3).sum()
  expect transcript.bracketed(found.spots).replace("[-/Z]", "").replace("/Z]", "").replace("[", "")
    == words.map(word => "{word}").join(" ")
}

test "two slips side by side don't lose a figure that two readers saw" {
  found = study_of(["MARCH 181 AGED 9 YEARS", "MARCH 1811 AED 9 YEARS", "MRCH 1811 AGED 9 YARS"])
  expect transcript.bracketed(found.spots) == "MARCH 1811 AGED 9 YEARS"
}

test "a figure isn't mistaken for the end of the word before it" {
  found = study_of(["AGD 111 YEARS OLD", "AGED 11 YEARS OLD", "AGED 111 YARS OD"])
  expect transcript.bracketed(found.spots) == "AGED 111 YEARS OLD"
}

data Excerpt { start: u8, length: u8 }
data CarvedLine { picks: List<u8>, excerpts: (Excerpt, Excerpt) }

// Many of these begin or end alike, so that a partial reading is easily lined up wrongly.
fn CarvedLine.words(self) -> List<Text> {
  words = ["A", "AN", "ANN", "AGED", "LEE", "WIFE", "OF", "RIP", "5", "57", "1857"]
  @picks.first_items(4).map(pick => "{words[Int(pick) % words.size]}")
}

// Leaves off any number of words from the start of a line, and from its end.
fn Excerpt.of(self, words: [Text]) -> List<Text> {
  rest = words[Int(@start) % (words.size + 1)..]
  rest[..Int(@length) % (rest.size + 1)]
}

fn set_out(lines: [List<Text>]) -> Text {
  lines.filter(words => not words.is_empty()).map(words => words.join(" ")).join("\n")
}

test "readers who leave out lines, or the ends of lines, erase nothing that another saw" (
  carved: List<CarvedLine>,
) {
  lines = carved.first_items(4)
  whole = set_out(lines.map(line => line.words()))
  part = set_out(lines.map(line => line.excerpts.0.of(line.words())))
  other_part = set_out(lines.map(line => line.excerpts.1.of(line.words())))

  texts: [Text] = [whole, part, part, other_part]
  for found in [study_of(texts[..3]), study_of(texts)] {
    expect transcript.bracketed(found.spots).replace("[", "").replace("]", "") == whole
  }

  expect study_of(texts[..3]).agreed_letters() == marks.parse(part).size
}

test "a stretch doesn't pull the word after it onto someone's stray letter" {
  found = study_of(["W… DIED A… 11", "WHO DZIED AGED 111", "WHO DIED AGED 111"])
  expect transcript.bracketed(found.spots) == "WHO DIED AGED 111"
}

type Blot = question_mark | asterisk | underscore | hash

type Worn =
  | letters(first: Blot, more: List<Blot>)
  | dots(spaces: u8, more_spaces: List<u8>)
  | hyphens(extra: u8)
  | word(is_unreadable: Bool, is_round: Bool, capitals: u8)
  | ellipsis

fn Worn.typed(self) -> Text {
  match self {
    :letters(first, more) => ([first] + more).map(it => "{["?", "*", "_", "#"][Int(it)]}").join("")
    :dots(first, more) => "." + ([first] + more).map(it => "{" ".repeat(it % 3)}.").join("")
    :hyphens(extra) => "-".repeat(3 + Int(extra))
    :word(is_unreadable, is_round, capitals) => {
      bare = if is_unreadable { "unreadable" } else { "illegible" }
      word = if is_round { "({bare})" } else { "[{bare}]" }
      word[..capitals % 11].upper_ascii() + word[capitals % 11..]
    }
    :ellipsis => "…"
  }
}

test "any illegible mark, anywhere, stays in the transcription and holds the card back" (
  worn: Worn,
) {
  shown = if worn is :letters(_, more) { "?".repeat(1 + more.size) } else { "…" }
  for frame in ["%", "% LEE", "ANN % LEE", "ANN\n%\nLEE", "ANN %EE", "ANN %"] {
    typed = frame.replace("%", worn.typed())
    found = study_of([typed, typed])
    expect found.stage == :disputed
    expect transcript.bracketed(found.spots) == frame.replace("%", "[{shown}]")
  }

  // After a letter, a first dot may be a full stop, which only adds a space.
  typed = "18{worn.typed()}"
  expect transcript.bracketed(study_of([typed, typed]).spots).replace(" ", "") == "18[{shown}]"
}
