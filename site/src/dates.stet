// Says whether the dates in an inscription add up. It's given text and returns sentences, so it has
// no way to correct anything.
import time
import ./ages { Age, Date, Day }
import ./clues { Clue }
import ./lives { Life, lives_in }

pub type Outcome = adds_up | flagged | unchecked

pub data Finding { outcome: Outcome, text: Text }

pub fn check(text: Str) -> List<Finding> {
  // There's one flag for each fault, and no others.
  claim result.count(finding => finding.outcome == :flagged) == fault_count(text)

  found = clues.find(text)
  impossible_dates(found) + check_lives(lives_in(found))
}

// Counts the days that never were, and the people whose dates don't add up.
pub spec fn fault_count(text: Str) -> Int {
  found = clues.find(text)
  found.count(clue => is_impossible(clue)) + lives_in(found).count(life => is_at_fault(life))
}

spec fn is_impossible(clue: Clue) -> Bool { clue is :date(some(date)) and not date.exists() }

spec fn is_at_fault(life: Life) -> Bool {
  has_real_dates(life)
    and life.born is some(born)
    and life.died is some(died)
    and (ages.is_backward(born, died)
      or (life.stated?.age is some(age) and not ages.adds_up(born, died, age)))
}

// With both dates in full, a person is at fault unless their age in years is exactly right.
pub proof fn a_wrong_age_is_a_fault(life: Life, born: Day, died: Day, years: Int) {
  require life.born == Date { year: born.year, month: born.month, day: born.day }
  require life.died == Date { year: died.year, month: died.month, day: died.day }
  require has_real_dates(life) and life.stated?.age == :years(years)
  claim is_at_fault(life) == (years != ages.birthdays(born, died) or years < 0)
}

spec fn has_real_dates(life: Life) -> Bool {
  life.born is some(born) and life.died is some(died) and born.exists() and died.exists()
}

fn impossible_dates(found: [Clue]) -> List<Finding> {
  claim result.count(finding => finding.outcome == :flagged)
    == found.count(clue => is_impossible(clue))

  var findings = List<Finding>()
  for clue in found {
    if clue is :date(some(date)) and not date.exists() {
      findings.push(Finding { outcome: :flagged, text: "There was no {date_text(date)}." })
    }
  }

  findings
}

fn check_lives(people: [Life]) -> List<Finding> {
  claim result.count(finding => finding.outcome == :flagged)
    == people.count(life => is_at_fault(life))

  var findings = List<Finding>()
  for life in people {
    if check_life(life) is some(finding) { findings.push(finding) }
  }

  findings
}

fn check_life(life: Life) -> Finding? {
  claim (result?.outcome == :flagged) == is_at_fault(life)

  // An age is only said to fit if it was checked, and passed.
  claim (result?.outcome == :adds_up)
    == (has_real_dates(life) and life.stated?.age is not none and not is_at_fault(life))

  (some(born), some(died)) = (life.born, life.died) else {
    stated = try life.stated
    return unchecked("“{stated.wording}” can't be checked without both dates.")
  }

  // An impossible date has a flag of its own.
  if not born.exists() or not died.exists() { return none }

  span = "Born {date_text(born)} and died {date_text(died)}"
  if ages.is_backward(born, died) {
    return Finding { outcome: :flagged, text: "{span} puts the death before the birth." }
  }

  stated = life.stated else return unchecked("{span}, with no age to check.")
  age = stated.age else return unchecked(
    "{span}. “{stated.wording}” is not checked, as dates give no time of day."
  )

  (least, most) = ages.possible_ages(born, died, age)
  makes = if least == most { age_text(most) } else { "{age_text(least)} to {age_text(most)}" }
  if ages.adds_up(born, died, age) {
    Finding { outcome: :adds_up, text: "{span} fits “{stated.wording}”." }
  } else {
    Finding {
      outcome: :flagged,
      text: "{span} makes {makes}, which doesn't fit “{stated.wording}”.",
    }
  }
}

fn unchecked(text: Str) -> Finding { Finding { outcome: :unchecked, text } }

fn date_text(date: Date) -> Text {
  month = date.month else return "{date.year}"
  month_and_year = "{time.month_names[month - 1]} {date.year}"
  if date.day is some(day) { "{day} {month_and_year}" } else { month_and_year }
}

fn age_text(age: Age) -> Text {
  match age {
    :years(years) => years.with_noun("year", "years")
    :months(months) => months_text(months)
    :weeks(months, weeks) => months_and(months, weeks, "week")
    :days(months, days) => months_and(months, days, "day")
  }
}

fn months_text(months: Int) -> Text {
  over = (months % 12).with_noun("month", "months")
  if months < 12 { over } else { "{(months / 12).with_noun("year", "years")} {over}" }
}

// The count is negative if the dates don't even reach the months that the stone states.
fn months_and(months: Int, count: Int, unit: Str) -> Text {
  if months == 0 { return max(count, 0).with_noun(unit, "{unit}s") }
  "{months_text(months)} {if count < 0 { "less" } else { "and" }} {count.abs().with_noun(unit, "{unit}s")}"
}
