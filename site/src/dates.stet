// Says whether the dates in an inscription add up. It's given text and returns sentences, so it has
// no way to correct anything.
import time
import ./ages { Age, Date, Day }
import ./clues { Clue, StatedAge }

pub type Outcome = adds_up | flagged | unchecked

pub data Finding { outcome: Outcome, text: Text }

pub type Part = birth | death | age

// What a stone says of one person. `mentioned` also has the parts that couldn't be read.
pub data Life {
  born: Date? = none,
  died: Date? = none,
  stated: StatedAge? = none,
  mentioned: List<Part> = [],
}

pub fn check(text: Str) -> List<Finding> {
  // There's one flag for each fault, and no others.
  claim result.count(finding => finding.outcome == :flagged) == fault_count(text)

  found = clues.find(text)
  impossible_dates(found) + check_lives(lives_in(found))
}

// Counts the days that never were, and the people whose dates don't add up.
pub spec fn fault_count(text: Str) -> Int {
  found = clues.find(text)
  found.count(clue => is_impossible(clue)) + lives_in(found).count(life => is_at_fault(life))
}

spec fn is_impossible(clue: Clue) -> Bool { clue is :date(some(date)) and not date.exists() }

spec fn is_at_fault(life: Life) -> Bool {
  has_real_dates(life)
    and life.born is some(born)
    and life.died is some(died)
    and (ages.is_backward(born, died)
      or (life.stated?.age is some(age) and not ages.adds_up(born, died, age)))
}

// With both dates in full, a person is at fault unless their age in years is exactly right.
pub proof fn a_wrong_age_is_a_fault(life: Life, born: Day, died: Day, years: Int) {
  require life.born == Date { year: born.year, month: born.month, day: born.day }
  require life.died == Date { year: died.year, month: died.month, day: died.day }
  require has_real_dates(life) and life.stated?.age == :years(years)
  claim is_at_fault(life) == (years != ages.birthdays(born, died) or years < 0)
}

spec fn has_real_dates(life: Life) -> Bool {
  life.born is some(born) and life.died is some(died) and born.exists() and died.exists()
}

fn impossible_dates(found: [Clue]) -> List<Finding> {
  claim result.count(finding => finding.outcome == :flagged)
    == found.count(clue => is_impossible(clue))

  var findings = List<Finding>()
  for clue in found {
    if clue is :date(some(date)) and not date.exists() {
      findings.push(Finding { outcome: :flagged, text: "There was no {date_text(date)}." })
    }
  }

  findings
}

fn check_lives(lives: [Life]) -> List<Finding> {
  claim result.count(finding => finding.outcome == :flagged)
    == lives.count(life => is_at_fault(life))

  var findings = List<Finding>()
  for life in lives {
    if check_life(life) is some(finding) { findings.push(finding) }
  }

  findings
}

// A family's stone has several people on it, and a new one begins when a part comes round again.
fn lives_in(found: [Clue]) -> List<Life> {
  // No date is made up or changed, so an impossible one always has its flag.
  claim every life in result { has_dates_from(life, found) }

  // Each age is given to one person, just as it's stated, and none is written over.
  claim result.filter_map(life => life.stated) == found.filter_map(clue => stated_in(clue))

  var lives = [Life {}].list(), expected: Part? = none
  for at, clue in found {
    invariant lives.size > 0 and every life in lives {
      has_dates_from(life, found) and (life.stated is none or life.mentioned.has(:age))
    }

    invariant lives.filter_map(life => life.stated)
      == found[..at].filter_map(earlier => stated_in(earlier))

    // Once someone has died, the date of their burial isn't another person's death.
    is_burial =
      clue is :date(_) and found.get(at - 1) == :buried and lives[lives.size - 1].is_past(:death)
    part = if is_burial {
      none
    } else {
      part_begun(clue, found[at + 1..], lives[lives.size - 1], expected)
    }

    if clue == :also or (part is some(begun) and lives[lives.size - 1].is_past(begun)) {
      lives.push(Life {})
      expected = none
    }

    edit life = lives[lives.size - 1]
    if part is some(begun) { life.mentioned.push(begun) }
    if part is some(:birth | :death) { expected = part }

    match clue {
      :date(date) => {
        if expected == :birth { life.born = date }
        if expected == :death { life.died = date }

        // In "1801 – 1860", the second date is the death.
        is_span = expected == :birth and found.get(at + 1) is some(:date(_))
        if is_span { life.mentioned.push(:death) }
        expected = if is_span { :death } else { none }
      }
      :age(stated) => life.stated = stated
      else => {}
    }
  }

  lives
}

spec fn has_dates_from(life: Life, found: [Clue]) -> Bool {
  (if life.born is some(date) { found.has(:date(date)) })
    and (if life.died is some(date) { found.has(:date(date)) })
}

spec fn stated_in(clue: Clue) -> StatedAge? {
  if clue is :age(stated) { stated } else { none }
}

// A date with no label is a birth if another date follows it, and a death if an age does.
fn part_begun(clue: Clue, after: [Clue], life: Life, expected: Part?) -> Part? {
  next = after.first()
  match clue {
    :born if has_own_date(:birth, after, life) => :birth
    :died if has_own_date(:death, after, life) or is_only_death(after, life) => :death
    :age(_) => :age
    :date(_) if expected is none and next is some(:date(_)) => :birth
    :date(_) if expected is none and next is some(:age(_)) => :death
    else => none
  }
}

// A word for birth or dying has the next date, unless another such word or ALSO comes first, or the
// date has a likelier use. One that has none is like any other word.
fn has_own_date(part: Part, after: [Clue], life: Life) -> Bool {
  at = after.find_where(clue => clue is :born | :died | :also | :date(_)) else after.size
  dates = after[at..].find_where(clue => clue is not :date(_)) else after.size - at
  if dates == 0 { return after.first() == :lost_date }

  // Two dates side by side are a life, though not in "born 1701, died 1748/1749".
  awaits_death = life.mentioned.has(:birth) and not life.is_past(:death)
  if part == :death and dates % 2 == 0 and not (at == 0 and awaits_death) { return false }
  if at == 0 or not life.is_past(part) { return true }

  // It would begin a new person, and take what may be this one's age, burial or death.
  not (after[..at - 1].any(clue => clue is :age(_))
    or after[at - 1] == :buried
    or (awaits_death and after.get(at + 1) is some(:age(_))))
}

// In "born 1801, died aged 3, Mary died 1870 aged 65", the second age shows that 1870 is another's.
fn is_only_death(after: [Clue], life: Life) -> Bool {
  not life.is_past(:death)
    and after.filter(clue => clue != :other) is [:age(_), :died, :date(_), :age(_), ..]
}

fn Life.is_past(self, part: Part) -> Bool {
  @mentioned.has(part) or (part == :birth and not @mentioned.is_empty())
}

fn check_life(life: Life) -> Finding? {
  claim (result?.outcome == :flagged) == is_at_fault(life)

  // An age is only said to fit if it was checked, and passed.
  claim (result?.outcome == :adds_up)
    == (has_real_dates(life) and life.stated?.age is not none and not is_at_fault(life))

  (some(born), some(died)) = (life.born, life.died) else {
    stated = try life.stated
    return unchecked("“{stated.wording}” can't be checked without both dates.")
  }

  // An impossible date has a flag of its own.
  if not born.exists() or not died.exists() { return none }

  span = "Born {date_text(born)} and died {date_text(died)}"
  if ages.is_backward(born, died) {
    return Finding { outcome: :flagged, text: "{span} puts the death before the birth." }
  }

  stated = life.stated else return unchecked("{span}, with no age to check.")
  age = stated.age else return unchecked(
    "{span}. “{stated.wording}” is not checked, as dates give no time of day."
  )

  (least, most) = ages.possible_ages(born, died, age)
  makes = if least == most { age_text(most) } else { "{age_text(least)} to {age_text(most)}" }
  if ages.adds_up(born, died, age) {
    Finding { outcome: :adds_up, text: "{span} fits “{stated.wording}”." }
  } else {
    Finding {
      outcome: :flagged,
      text: "{span} makes {makes}, which doesn't fit “{stated.wording}”.",
    }
  }
}

fn unchecked(text: Str) -> Finding { Finding { outcome: :unchecked, text } }

fn date_text(date: Date) -> Text {
  month = date.month else return "{date.year}"
  month_and_year = "{time.month_names[month - 1]} {date.year}"
  if date.day is some(day) { "{day} {month_and_year}" } else { month_and_year }
}

fn age_text(age: Age) -> Text {
  match age {
    :years(years) => years.with_noun("year", "years")
    :months(months) => months_text(months)
    :weeks(months, weeks) => months_and(months, weeks, "week")
    :days(months, days) => months_and(months, days, "day")
  }
}

fn months_text(months: Int) -> Text {
  over = (months % 12).with_noun("month", "months")
  if months < 12 { over } else { "{(months / 12).with_noun("year", "years")} {over}" }
}

// The count is negative if the dates don't even reach the months that the stone states.
fn months_and(months: Int, count: Int, unit: Str) -> Text {
  if months == 0 { return max(count, 0).with_noun(unit, "{unit}s") }
  "{months_text(months)} {if count < 0 { "less" } else { "and" }} {count.abs().with_noun(unit, "{unit}s")}"
}
