// Picks the dates, the ages and the words that label them out of an English inscription.
//
// The text is spelled from marks, so it's in capitals, with "?" or "…" for anything doubtful. A
// figure with a doubt in it is never guessed at.
import time
import ./ages { Age, Date, Figure, Month, Year }

// `age` is none if it's given only in hours or minutes.
pub data StatedAge { age: Age?, wording: Text }

pub type Clue =
  | born
  | died
  | buried
  | also
  | date(Date?)      // It's none if the year can't be read.
  | age(StatedAge?)  // It's none if the figure can't be read.
  | lost_date        // What follows a word for birth or dying has no year, or is worn away.
  | other

// These can come inside a date, as in "the 3rd day of May in the year of our Lord 1801".
const fillers: [Str] = ["THE", "YE", "DAY", "OF", "IN", "YEAR", "OUR", "LORD", "A", "D", "AD"]
const ordinal_endings: [Str] = ["ST", "ND", "RD", "TH", "D"]

const units_in_full: [Str] = ["YEARS", "MONTHS", "WEEKS", "DAYS", "HOURS", "MINUTES"]

const short_months: [Str] = [
  "JANY", "JANRY", "FEBY", "FEBRY", "APL", "AUGT", "SEPR", "SEPTR", "OCTR", "NOVR", "DECR",
]

pub fn find(text: Str) -> List<Clue> {
  words = with_initials_spelled(text.words().list().map(word => "{word}"))
    .flat_map(word => with_unit_apart(word))
  var clues = List<Clue>(), at = 0
  while at < words.size {
    rest = words[at..]
    (clue, used) = read_clue(rest)
    if clue != :other or not begins_with_link(rest) { clues.push(clue) }
    at += used

    // In "BURIED ON 6 MAY 1860", the date still comes straight after its word.
    if clue is :born | :died | :buried | :age(_) and words.get(at) == "ON" { at += 1 }
    if clue is :born | :died and begins_with_lost_date(words[at..]) { clues.push(:lost_date) }
  }

  clues
}

fn begins_with_lost_date(words: [Text]) -> Bool {
  word = words.first_where(it => not is_day(it) and not fillers.has(it)) else return false
  (month_in(word) is not none or without_wear(word).is_empty()) and date_length(words) is none
}

// These don't come between a date and what follows it, as in "1860 IN HIS 60TH YEAR".
fn begins_with_link(words: [Text]) -> Bool {
  fillers.has(words[0])
    or words is ["HIS" | "HER", ..] | ["AT", "THE", "AGE", "OF", ..] | ["AT", "AGE", "OF", ..]
}

// B and D only mean born and died as a pair, since one alone may be the initial of a name.
fn with_initials_spelled(take words: List<Text>) -> List<Text> {
  for at in 0..words.size {
    if words[at] == "B" and d_before_second_date(words[at + 1..]) is some(offset) {
      words[at] = "BORN"
      words[at + 1 + offset] = "DIED"
    }
  }

  words
}

// If the words begin with a date, finds the lone D that stands directly before the next one.
fn d_before_second_date(words: [Text]) -> Int? {
  first_length = try date_length(words)
  for at in first_length..words.size {
    word = words[at]
    is_lone_d = word == "D" and words[at - 1] != "A"
    if is_lone_d and date_length(words[at + 1..]) is not none { return at }

    // Any D after the start of the next date is someone else's, even if that date is worn away.
    is_worn_away =
      (is_lone_d or word == "B") and words.get(at + 1) is some(next) and is_day_or_month(next)
    begins_with_month = month_in(word) is not none and read_date(words[at..]) is not none
    if is_worn_away or begins_with_month or year_in(word) is not none or is_worn_year(word) {
      return none
    }
  }

  none
}

// Counts the words of the date that these begin with. Unlike `read_date`, it takes in the parts
// that can't be used, as in "THE 3RD OF M?Y 1801" or "3 4 1801".
fn date_length(words: [Text]) -> Int? {
  for at, word in words {
    if year_in(word) is not none { return at + 1 }
    is_in_date = if word == "D" {
      at > 0 and (words[at - 1] == "A" or figure_in(words[at - 1]) is not none)
    } else {
      fillers.has(word) or is_day_or_month(word)
    }

    if not is_in_date { return none }
  }

  none
}

// Splits "67YRS" in two, but not "3RD".
fn with_unit_apart(word: Str) -> List<Text> {
  digits = word.bytes.find_where(byte => not byte.is_digit()) else 0
  (figure, rest) = (word[..digits], word[digits..])
  if digits > 0 and unit(rest) is not none { [figure, rest] } else { [word] }
}

fn label(words: [Text]) -> Clue {
  match words[0] {
    "BORN" => :born
    "DIED" | "DEPARTED" | "OBIIT" => :died
    "FELL" if words.get(1) == "ASLEEP" => :died
    "BURIED" | "INTERRED" => :buried
    "ALSO" => :also
    else => :other
  }
}

// Each of the readers below also returns how many words it used.
fn read_clue(words: [Text]) -> (Clue, Int) {
  read_age(words) else (read_date(words) else (read_vague_date(words) else (label(words), 1)))
}

fn read_date(words: [Text]) -> (Clue, Int)? {
  var month: Month? = none, day: Figure? = none
  for at, word in words {
    if year_in(word) is some(year) {
      return (:date(Date { year, month, day: if month is none { none } else { day } }), at + 1)
    }

    if begins_with_worn_year(words[at..]) { return (:date(none), at + 1) }
    if month is none and month_in(word) is some(found) {
      month = found
    } else if day is none and figure_in(word) is some(found) {
      day = found
    } else if at == 0 or not (fillers.has(word) or (month is not none and is_worn_day(word))) {
      return none
    }
  }

  none
}

// Reads a date whose day can't be used, as in "3 4 1801", "?3 MAY 1801" or "3 M?Y 1801". Some of
// its day or month has to be legible, or any two worn words would do.
fn read_vague_date(words: [Text]) -> (Clue, Int)? {
  var parts = List<Text>()
  for at, word in words {
    if at > 0 and fillers.has(word) { continue }
    if parts.size == 2 {
      year = try year_in(word)
      month = parts.filter_map(part => month_in(part)).first()
      is_legible = month is not none or parts.any(part => has_figure(part))
      if not is_legible or not parts.any(part => is_day(part)) { return none }
      return (:date(Date { year, month }), at + 1)
    }

    if not is_day_or_month(word) { return none }
    parts.push(word)
  }

  none
}

// With one or two figures, as in "12?? MAY 1801", it's a day if the rest of a date follows.
fn begins_with_worn_year(words: [Text]) -> Bool {
  legible = without_wear(words[0])
  is_worn_year(words[0])
    and legible.bytes.all(byte => byte.is_digit())
    and (legible.size > 2 or date_length(words[1..]) is none)
}

fn read_age(words: [Text]) -> (Clue, Int)? {
  if words.get(1) == "YEAR" and is_ordinal(words[0]) {
    years = try figure_in(words[0])
    return (:age(StatedAge { age: :years(years - 1), wording: words[..2].join(" ") }), 2)
  }

  // "Of her age" comes after its figure, so a figure that follows it is something else.
  if words[0] is "HIS" | "HER" and words.get(1) == "AGE" { return (:other, 2) }

  start = match words {
    ["AGE", "OF", ..] => 2
    ["AGED" | "AGE" | "AE" | "Æ" | "AET" | "ÆT", ..] => 1
    else => return none
  }

  first = try words.get(start)
  if figure_in(first) is none {
    return if is_worn(first) { (:age(none), start + 1) } else { none }
  }

  if words.get(start + 1) is some(next) and is_worn_unit(next) { return (:age(none), start + 1) }
  (age, used) = read_amounts(words[start..])
  (:age(StatedAge { age, wording: words[..start + used].join(" ") }), start + used)
}

type Unit = years | months | weeks | days | hours_or_minutes

// Reads "3 YEARS AND 2 MONTHS". The first word is a figure, and it's in years if it has no unit.
fn read_amounts(words: [Text]) -> (Age?, Int) {
  var age: Age? = Age.years(figure_in(words[0]) else panic("the caller found a figure"))
  var months = 0, days = 0, used = 0
  loop {
    at = if words.get(used) == "AND" or words.get(used) == "&" { used + 1 } else { used }
    amount = figure_in(words.get(at) else break) else break
    word = words.get(at + 1) else break
    is_minutes = word == "M" and age is none  // As in "1 HR 30 M".
    match if is_minutes { Unit.hours_or_minutes } else { unit(word) else break } {
      :years => {
        months += 12 * amount
        age = :years(months / 12)
      }
      :months => {
        months += amount
        age = :months(months)
      }
      :weeks => {
        days += 7 * amount
        age = :weeks(months, days / 7)
      }
      :days => {
        days += amount
        age = :days(months, days)
      }
      :hours_or_minutes => if used == 0 or age is none { age = none } else { break }
    }

    used = at + 2
  }

  (age, max(used, 1))
}

table unit(word: Str) -> Unit? {
  "YEARS" or "YEAR" or "YRS" or "YR" or "Y" => :years
  "MONTHS" or "MONTH" or "MTHS" or "MTH" or "MOS" or "MO" or "M" => :months
  "WEEKS" or "WEEK" or "WKS" or "WK"        => :weeks
  "DAYS" or "DAY" or "DYS" or "DS" or "D"   => :days
  "HOURS" or "HOUR" or "HRS" or "HR"        => :hours_or_minutes
  "MINUTES" or "MINUTE" or "MINS" or "MIN"  => :hours_or_minutes
  _                                         => none
}

fn year_in(word: Str) -> Year? { Year.of(try word.parse_digits(10)) }

fn figure_in(word: Str) -> Figure? {
  ending = ordinal_endings.first_where(it => word.ends_with(it)) else ""
  Figure.of(try word[..word.size - ending.size].parse_digits(10))
}

fn is_ordinal(word: Str) -> Bool { ordinal_endings.any(ending => word.ends_with(ending)) }

fn month_in(word: Str) -> Month? {
  name = if word == "APL" { "APR" } else if short_months.has(word) { word[..3] } else { word }
  if name.size < 3 { return none }
  Month.of((try time.month_names.find_where(month => month.upper_ascii().starts_with(name))) + 1)
}

// Either may be worn, as "1?TH" and "M?Y" are.
fn is_day_or_month(word: Str) -> Bool {
  is_day(word) or month_in(word) is not none or is_worn_month(word)
}

fn is_day(word: Str) -> Bool { figure_in(word.replace("?", "1")) is not none }

fn has_figure(word: Str) -> Bool { word.bytes.any(byte => byte.is_digit()) }

fn is_worn(word: Str) -> Bool { word.has('?') or word.contains("…") }

fn without_wear(word: Str) -> Text { word.replace("?", "").replace("…", "") }

// This is short enough to be a day, as in "MAY 1? 1850", and so can't be a worn year.
fn is_worn_day(word: Str) -> Bool { word.has('?') and (word.size <= 2 or is_ordinal(word)) }

fn is_worn_month(word: Str) -> Bool { time.month_names.any(month => may_be(word, month)) }

fn is_worn_unit(word: Str) -> Bool { units_in_full.any(name => may_be(word, name)) }

// The word is worn, and has only the name's letters, so it may be that or a short form of it.
fn may_be(word: Str, name: Str) -> Bool {
  is_worn(word) and without_wear(word).bytes.all(letter => name.upper_ascii().has(letter))
}

fn is_worn_year(word: Str) -> Bool { is_worn(word) and not is_worn_day(word) and has_figure(word) }
