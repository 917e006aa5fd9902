// Knows the words that a date is written in, and reads a date from them.
//
// `kind_of` is the one list of those words. The four functions after it put up with different runs
// of them, since a mistake costs more in some than in others. Each says how, and why.
import time
import ./ages { Date, Figure, Month, Year }

// These can come inside a date, as in "the 3rd day of May in the year of our Lord 1801".
pub const fillers: [Str] = ["THE", "YE", "DAY", "OF", "IN", "YEAR", "OUR", "LORD", "A", "D", "AD"]
const ordinal_endings: [Str] = ["ST", "ND", "RD", "TH", "D"]

const short_months: [Str] = [
  "JANY", "JANRY", "FEBY", "FEBRY", "APL", "AUGT", "SEPR", "SEPTR", "OCTR", "NOVR", "DECR",
]

// A day or a month is none if it's worn, as "1?TH" and "M?Y" are. A worn year isn't a kind, since
// only the words after it can tell it from a worn day.
pub type Kind = year(Year) | month(Month?) | day(Figure?) | filler | other

pub fn kind_of(word: Str) -> Kind {
  if is_worn(word) { return kind_of_worn(word) }
  if year_in(word) is some(year) { return :year(year) }
  if figure_in(word) is some(day) { return :day(day) }
  if fillers.has(word) { return :filler }
  if month_in(word) is some(month) { :month(month) } else { :other }
}

// Reads the date that these words begin with, and says how many it used. The date is none if its
// year is worn.
//
// Its day can raise a flag, so this is strict: there's one legible day and one legible month at
// most. A worn day is only passed over after a month, which shows that this is a date.
pub fn read_exact(words: [Text]) -> (Date?, Int)? {
  var month: Month? = none, day: Figure? = none
  for at, word in words {
    if begins_with_worn_year(words[at..]) { return (none, at + 1) }
    match kind_of(word) {
      :year(year) =>
        return (Date { year, month, day: if month is none { none } else { day } }, at + 1)
      :month(some(found)) if month is none => month = found
      :day(some(found)) if day is none => day = found
      :filler if at > 0 => {}
      else => if month is none or not is_short_and_worn(word) { return none }
    }
  }

  none
}

// Reads a date whose day can't be used, as in "3 4 1801", "?3 MAY 1801" or "3 M?Y 1801".
//
// It gives no day, so it can take worn words. There have to be just two, a day and a month, with
// something legible in them, or it would swallow the worn name that keeps two dates apart.
pub fn read_vague(words: [Text]) -> (Date?, Int)? {
  var parts = 0, month: Month? = none, has_day = false, is_legible = false
  for at, word in words {
    match kind_of(word) {
      :filler if at > 0 => continue
      :day(_) if parts < 2 => has_day = true
      :month(found) if parts < 2 => if month is none { month = found }
      :year(year) if parts == 2 and has_day and is_legible => return (Date { year, month }, at + 1)
      else => return none
    }

    parts += 1
    is_legible = is_legible or month is not none or has_figure(word)
  }

  none
}

// Counts the words of the date that these begin with, up to a legible year.
//
// It only looks ahead, and uses up no word, so it takes any run of a date's words. The exception is
// a D that doesn't end "A D" or "3 D", since that may be the one for "died".
pub fn length(words: [Text]) -> Int? {
  for at, word in words {
    match kind_of(word) {
      :year(_) => return at + 1
      :other => return none
      :filler if word == "D" and not takes_d(words[..at].last()) => return none
      else => {}
    }
  }

  none
}

// Whether these begin with what's left of a date that has no legible year, as in "THE 9TH OF MAY".
//
// With no year to vouch for it, that takes a legible month or a wholly worn word. A day alone may
// be "3 DAYS AFTER", and a worn month may be a name.
pub fn begins_with_trace(words: [Text]) -> Bool {
  word = words.first_where(it => kind_of(it) is not :day(_) | :filler) else return false
  (month_in(word) is not none or without_wear(word).is_empty()) and length(words) is none
}

fn kind_of_worn(word: Str) -> Kind {
  if figure_in(word.replace("?", "1")) is not none { return :day(none) }
  if time.month_names.any(month => may_be(word, month)) { :month(none) } else { :other }
}

fn takes_d(previous: Str?) -> Bool {
  previous is some(word) and (word == "A" or figure_in(word) is not none)
}

// With one or two figures, as in "12?? MAY 1801", it's a day if the rest of a date follows.
fn begins_with_worn_year(words: [Text]) -> Bool {
  if not is_worn_year(words[0]) { return false }
  legible = without_wear(words[0])
  legible.bytes.all(byte => byte.is_digit()) and (legible.size > 2 or length(words[1..]) is none)
}

pub fn is_worn_year(word: Str) -> Bool {
  is_worn(word) and not is_short_and_worn(word) and has_figure(word)
}

// This is short enough to be a day, as in "MAY 1? 1850", and so can't be a worn year.
fn is_short_and_worn(word: Str) -> Bool { word.has('?') and (word.size <= 2 or is_ordinal(word)) }

fn year_in(word: Str) -> Year? { Year.of(try word.parse_digits(10)) }

pub fn figure_in(word: Str) -> Figure? {
  ending = ordinal_endings.first_where(it => word.ends_with(it)) else ""
  Figure.of(try word[..word.size - ending.size].parse_digits(10))
}

pub fn is_ordinal(word: Str) -> Bool { ordinal_endings.any(ending => word.ends_with(ending)) }

fn month_in(word: Str) -> Month? {
  name = if word == "APL" { "APR" } else if short_months.has(word) { word[..3] } else { word }
  if name.size < 3 { return none }
  Month.of((try time.month_names.find_where(month => month.upper_ascii().starts_with(name))) + 1)
}

fn has_figure(word: Str) -> Bool { word.bytes.any(byte => byte.is_digit()) }

pub fn is_worn(word: Str) -> Bool { word.has('?') or word.contains("…") }

fn without_wear(word: Str) -> Text { word.replace("?", "").replace("…", "") }

// The word is worn, and has only the name's letters, so it may be that or a short form of it.
pub fn may_be(word: Str, name: Str) -> Bool {
  is_worn(word) and without_wear(word).bytes.all(letter => name.upper_ascii().has(letter))
}
