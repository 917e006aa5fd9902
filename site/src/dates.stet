// Says whether the dates in an inscription add up. It's given text and returns sentences, so it has
// no way to correct anything.
import time
import ./ages { Age, Date }
import ./clues { Clue, StatedAge }

pub type Outcome = adds_up | flagged | unchecked

pub data Finding { outcome: Outcome, text: Text }

type Part = birth | death | age

// What a stone says of one person. `mentioned` also has the parts that couldn't be read.
data Life {
  born: Date? = none,
  died: Date? = none,
  stated: StatedAge? = none,
  mentioned: List<Part> = [],
}

pub fn check(text: Str) -> List<Finding> {
  found = clues.find(text)
  found.filter_map(impossible_date) + lives_in(found).filter_map(check_life)
}

fn impossible_date(clue: Clue) -> Finding? {
  :date(date) = clue else return none
  if date.exists() { return none }
  Finding { outcome: :flagged, text: "There was no {date_text(date)}." }
}

// A family's stone has several people on it, and a new one begins when a part comes round again.
fn lives_in(found: [Clue]) -> List<Life> {
  var lives = [Life {}].list(), expected: Part? = none
  for at, clue in found {
    part = part_begun(clue, found.get(at + 1), expected)
    if clue == :also or (part is some(begun) and lives[lives.size - 1].is_past(begun)) {
      lives.push(Life {})
      expected = none
    }

    edit life = lives[lives.size - 1]
    if part is some(begun) { life.mentioned.push(begun) }
    if part is some(:birth | :death) { expected = part }

    match clue {
      :date(date) => {
        if expected == :birth { life.born = date }
        if expected == :death { life.died = date }

        // In "1801 – 1860", the second date is the death.
        is_span = expected == :birth and found.get(at + 1) is some(:date(_))
        if is_span { life.mentioned.push(:death) }
        expected = if is_span { :death } else { none }
      }
      :age(stated) => life.stated = stated
      else => {}
    }
  }

  lives
}

// A date with no label is a birth if another date follows it, and a death if an age does.
fn part_begun(clue: Clue, next: read Clue?, expected: Part?) -> Part? {
  match clue {
    :born => :birth
    :died => :death
    :age(_) => :age
    :date(_) if expected is none and next is some(:date(_)) => :birth
    :date(_) if expected is none and next is some(:age(_)) => :death
    else => none
  }
}

fn Life.is_past(self, part: Part) -> Bool {
  @mentioned.has(part) or (part == :birth and not @mentioned.is_empty())
}

fn check_life(life: Life) -> Finding? {
  (some(born), some(died)) = (life.born, life.died) else {
    stated = try life.stated
    return unchecked("“{stated.wording}” can't be checked without both dates.")
  }

  // An impossible date has a flag of its own.
  if not born.exists() or not died.exists() { return none }

  span = "Born {date_text(born)} and died {date_text(died)}"
  if ages.is_backward(born, died) {
    return Finding { outcome: :flagged, text: "{span} puts the death before the birth." }
  }

  stated = life.stated else return unchecked("{span}, with no age to check.")
  age = stated.age else return unchecked(
    "{span}. “{stated.wording}” is not checked, as dates give no time of day."
  )

  (least, most) = ages.possible_ages(born, died, age)
  makes = if least == most { age_text(most) } else { "{age_text(least)} to {age_text(most)}" }
  if ages.adds_up(born, died, age) {
    Finding { outcome: :adds_up, text: "{span} fits “{stated.wording}”." }
  } else {
    Finding {
      outcome: :flagged,
      text: "{span} makes {makes}, which doesn't fit “{stated.wording}”.",
    }
  }
}

fn unchecked(text: Str) -> Finding { Finding { outcome: :unchecked, text } }

fn date_text(date: Date) -> Text {
  month = date.month else return "{date.year}"
  month_and_year = "{time.month_names[month - 1]} {date.year}"
  if date.day is some(day) { "{day} {month_and_year}" } else { month_and_year }
}

fn age_text(age: Age) -> Text {
  match age {
    :years(years) => years.with_noun("year", "years")
    :months(months) => months_text(months)
    :weeks(months, weeks) => months_and(months, weeks, "week")
    :days(months, days) => months_and(months, days, "day")
  }
}

fn months_text(months: Int) -> Text {
  over = (months % 12).with_noun("month", "months")
  if months < 12 { over } else { "{(months / 12).with_noun("year", "years")} {over}" }
}

// The count is negative if the dates don't even reach the months that the stone states.
fn months_and(months: Int, count: Int, unit: Str) -> Text {
  if months == 0 { return max(count, 0).with_noun(unit, "{unit}s") }
  "{months_text(months)} {if count < 0 { "less" } else { "and" }} {count.abs().with_noun(unit, "{unit}s")}"
}
