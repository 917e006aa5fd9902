// Picks the dates, the ages and the words that label them out of an English inscription.
//
// The text is spelled from marks, so it's in capitals, with "?" or "…" for anything doubtful. A
// figure with a doubt in it is never guessed at.
import ./ages { Age, Date }
import ./date_words { figure_in, is_ordinal, is_worn, kind_of, may_be }

// `age` is none if it's given only in hours or minutes.
pub data StatedAge { age: Age?, wording: Text }

pub type Clue =
  | born
  | died
  | buried
  | also
  | date(Date?)      // It's none if the year is worn, but still counts as a date.
  | age(StatedAge?)  // It's none if the figure can't be read.
  | trace_of_date    // It shows that the word before it had a date, and never counts as one.
  | other

const units_in_full: [Str] = ["YEARS", "MONTHS", "WEEKS", "DAYS", "HOURS", "MINUTES"]

pub fn find(text: Str) -> List<Clue> {
  words = with_initials_spelled(text.words().list().map(word => "{word}"))
    .flat_map(word => with_unit_apart(word))
  var clues = List<Clue>(), at = 0
  while at < words.size {
    (found, used) = read_next(words[at..])
    clues += found
    at += used
  }

  clues
}

// Gives the clues that these words begin with. Like each reader below, it also says how many words
// it used.
fn read_next(words: [Text]) -> (List<Clue>, Int) {
  if link_length(words) is some(used) { return ([], used) }
  if read_age(words) is some((stated, used)) { return ([:age(stated)], with_any_on(words, used)) }
  (date, used) =
    date_words.read_exact(words) else (date_words.read_vague(words) else return read_label(words))
  ([:date(date)], used)
}

// These are no clue, so they don't come between a date and what follows it, as in "1860 IN HIS 60TH
// YEAR".
fn link_length(words: [Text]) -> Int? {
  match words {
    // "Of her age" comes after its figure, so a figure that follows it is something else.
    ["HIS" | "HER", "AGE", ..] => 2
    ["HIS" | "HER", ..] | ["AT", "THE", "AGE", "OF", ..] | ["AT", "AGE", "OF", ..] => 1
    else => if date_words.fillers.has(words[0]) { 1 } else { none }
  }
}

fn read_label(words: [Text]) -> (List<Clue>, Int) {
  clue = label(words)
  used = if clue is :born | :died | :buried { with_any_on(words, 1) } else { 1 }
  has_trace = clue is :born | :died and date_words.begins_with_trace(words[used..])
  (if has_trace { [clue, :trace_of_date] } else { [clue] }, used)
}

fn label(words: [Text]) -> Clue {
  match words[0] {
    "BORN" => :born
    "DIED" | "DEPARTED" | "OBIIT" => :died
    "FELL" if words.get(1) == "ASLEEP" => :died
    "BURIED" | "INTERRED" => :buried
    "ALSO" => :also
    else => :other
  }
}

// A clue takes in the ON after it, so in "BURIED ON 6 MAY 1860" the date is still its neighbor.
fn with_any_on(words: [Text], used: Int) -> Int {
  if words.get(used) == "ON" { used + 1 } else { used }
}

// B and D only mean born and died as a pair, since one alone may be the initial of a name.
fn with_initials_spelled(take words: List<Text>) -> List<Text> {
  for at in 0..words.size {
    if words[at] == "B" and d_before_second_date(words[at + 1..]) is some(offset) {
      words[at] = "BORN"
      words[at + 1 + offset] = "DIED"
    }
  }

  words
}

// If the words begin with a date, finds the lone D that stands directly before the next one.
fn d_before_second_date(words: [Text]) -> Int? {
  first_length = try date_words.length(words)
  for at in first_length..words.size {
    word = words[at]
    is_lone_d = word == "D" and words[at - 1] != "A"
    if is_lone_d and date_words.length(words[at + 1..]) is not none { return at }

    // Any D after the start of the next date is someone else's, even if that date is worn away.
    is_worn_away = (is_lone_d or word == "B")
      and words.get(at + 1) is some(next)
      and kind_of(next) is :day(_) | :month(_)
    begins_date = match kind_of(word) {
      :year(_) => true
      :month(some(_)) => date_words.read_exact(words[at..]) is not none
      else => date_words.is_worn_year(word)
    }

    if is_worn_away or begins_date { return none }
  }

  none
}

// Splits "67YRS" in two, but not "3RD".
fn with_unit_apart(word: Str) -> List<Text> {
  digits = word.bytes.find_where(byte => not byte.is_digit()) else 0
  (figure, rest) = (word[..digits], word[digits..])
  if digits > 0 and unit(rest) is not none { [figure, rest] } else { [word] }
}

// The age is none if its figure or its unit is worn.
fn read_age(words: [Text]) -> (StatedAge?, Int)? {
  if words.get(1) == "YEAR" and is_ordinal(words[0]) {
    years = try figure_in(words[0])
    return (StatedAge { age: :years(years - 1), wording: words[..2].join(" ") }, 2)
  }

  start = match words {
    ["AGE", "OF", ..] => 2
    ["AGED" | "AGE" | "AE" | "Æ" | "AET" | "ÆT", ..] => 1
    else => return none
  }

  first = try words.get(start)
  if figure_in(first) is none {
    return if is_worn(first) { (none, start + 1) } else { none }
  }

  if words.get(start + 1) is some(next) and is_worn_unit(next) { return (none, start + 1) }
  (age, used) = read_amounts(words[start..])
  (StatedAge { age, wording: words[..start + used].join(" ") }, start + used)
}

type Unit = years | months | weeks | days | hours_or_minutes

// Reads "3 YEARS AND 2 MONTHS". The first word is a figure, and it's in years if it has no unit.
fn read_amounts(words: [Text]) -> (Age?, Int) {
  var age: Age? = Age.years(figure_in(words[0]) else panic("the caller found a figure"))
  var months = 0, days = 0, used = 0
  loop {
    at = if words.get(used) == "AND" or words.get(used) == "&" { used + 1 } else { used }
    amount = figure_in(words.get(at) else break) else break
    word = words.get(at + 1) else break
    is_minutes = word == "M" and age is none  // As in "1 HR 30 M".
    match if is_minutes { Unit.hours_or_minutes } else { unit(word) else break } {
      :years => {
        months += 12 * amount
        age = :years(months / 12)
      }
      :months => {
        months += amount
        age = :months(months)
      }
      :weeks => {
        days += 7 * amount
        age = :weeks(months, days / 7)
      }
      :days => {
        days += amount
        age = :days(months, days)
      }
      :hours_or_minutes => if used == 0 or age is none { age = none } else { break }
    }

    used = at + 2
  }

  (age, max(used, 1))
}

table unit(word: Str) -> Unit? {
  "YEARS" or "YEAR" or "YRS" or "YR" or "Y" => :years
  "MONTHS" or "MONTH" or "MTHS" or "MTH" or "MOS" or "MO" or "M" => :months
  "WEEKS" or "WEEK" or "WKS" or "WK"        => :weeks
  "DAYS" or "DAY" or "DYS" or "DS" or "D"   => :days
  "HOURS" or "HOUR" or "HRS" or "HR"        => :hours_or_minutes
  "MINUTES" or "MINUTE" or "MINS" or "MIN"  => :hours_or_minutes
  _                                         => none
}

fn is_worn_unit(word: Str) -> Bool { units_in_full.any(name => may_be(word, name)) }
