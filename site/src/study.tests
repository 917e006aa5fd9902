import time
import ./helpers { study_of }

test "a card moves on as its readings come in, and can move back" {
  texts: [Text] = ["AGED 38", "AGED 33", "AGED 38", "AGED 33"]
  expect List.filled_by(5, count => study_of(texts[..count]).stage)
    == [:unread, :read_once, :disputed, :agreed, :disputed]
}

test "people who all find a stone illegible haven't agreed it" {
  expect study_of(["…", "…", "…"]).stage == :disputed
  expect study_of(["ANN ?", "ANN ?", "ANN ?"]).stage == :disputed
}

test "the share that's agreed is rounded down" {
  expect study_of([]).agreed_percent() == 0
  expect study_of(["ANN"]).agreed_percent() == 0
  expect study_of(["ANN", "AN?"]).agreed_percent() == 66
}

test "dates that don't add up are flagged, and stay as they're carved" {
  found = study_of(["1801-1860 aged 39", "1801-1860 aged 39", "1801-1860 aged 59"])
  expect found.stage == :agreed
  expect transcript.bracketed(found.spots) == "1801 1860 AGED 39"
  expect found.flags.map(flag => flag.reader) == [none]
}

test "adding up doesn't settle a dispute" {
  found = study_of(["1801-1860 aged 59", "1801-1860 aged 39"])
  expect transcript.bracketed(found.spots) == "1801 1860 AGED [5/3]9"
  expect found.findings.map(finding => finding.outcome) == [:unchecked]
  expect found.flags.map(flag => flag.reader) == ["Ben"]
}

test "a year that's in dispute isn't replaced by another on the stone" {
  texts: [Text] = [
    "born 1801 married 1825 died 1860 aged 59",
    "born 1800 married 1825 died 1860 aged 59",
  ]
  expect study_of(texts).flags.is_empty()
}

test "a first reading's dates are checked at once" {
  expect study_of(["1801-1860 aged 39"]).flags.map(flag => flag.reader) == ["Ada"]
}

test "a slip that has been outvoted is no longer flagged" {
  expect study_of(["1801-1860 aged 39", "1801-1860 aged 59", "1801-1860 aged 59"]).flags.is_empty()
}

test "a stray space in a second reading doesn't take the flag away" {
  found = study_of(["1801-1860 aged 40", "1801-18 60 aged 40"])
  expect found.stage == :agreed
  expect found.flags.map(flag => flag.text)
    == study_of(["1801-1860 aged 40"]).flags.map(flag => flag.text)
}

test "a second reading of the same letters keeps each flag, however it's spaced" (
  changes: List<u8>,
) {
  typed = "Ann born 3 May 1801 died 31 April 1860 also Mary 1805 1870 aged 40"
  var respaced = "{typed}"
  for change in changes.first_items(4) {
    at = Int(change) % respaced.size
    (before, after) = (respaced[..at], respaced[at..])
    respaced = "{before}{after.strip_prefix(" ") else " {after}"}"
  }

  (once, twice) = (study_of([typed]), study_of([typed, respaced]))
  expect once.flags.size == 2 and twice.stage == :agreed
  for flag in once.flags { expect twice.flags.any(it => it.text == flag.text) }
}

test "a reader's spacing isn't used where they couldn't see it" {
  for partial in ["1801-1860 aged ... 9", "9"] {
    expect study_of(["1801-1860 aged 59", "1801-1860 aged 59", partial]).flags.is_empty()
  }
}

type YearsOut = Int where -2 <= it <= 2

// The calendar is the library's, and the age is counted by birthdays.
test "a typed age is flagged just if it's wrong, and the letters stay as they were typed" (
  start: u16,
  days: u16,
  error: YearsOut,
) {
  born = time.Date.of(1753, 1, 1)?.plus_days(start) else panic("it's in range")
  died = born.plus_days(days) else panic("it's in range")
  age = birthdays_between(born, died) + error
  if age < 0 { return }

  typed = "BORN {date_text(born)}\nDIED {date_text(died)}\nAGED {age}"
  (once, twice) = (study_of([typed]), study_of([typed, typed]))
  expect once.flags.map(flag => flag.source())
    == if error == 0 { [] } else { ["In the reading by Ada"] }
  expect twice.flags.map(flag => flag.source())
    == if error == 0 { [] } else { ["In the agreed letters"] }
  expect transcript.bracketed(twice.spots) == typed
}

fn date_text(date: time.Date) -> Text {
  "{date.day} {time.month_names[date.month - 1].upper_ascii()} {date.year}"
}

fn birthdays_between(born: time.Date, died: time.Date) -> Int {
  var count = 0
  for year in born.year + 1..=died.year {
    if (year, born.month, born.day) <= (died.year, died.month, died.day) { count += 1 }
  }

  count
}
