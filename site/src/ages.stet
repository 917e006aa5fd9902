// Checks a stated age against the dates of birth and death.

pub type Year = Int where 1000 <= it <= 2999
pub type Month = Int where 1 <= it <= 12
pub type Figure = Int where 0 <= it <= 999

// A date, as far as it's carved and legible. Its day may be one that the month doesn't have.
pub data Date { year: Year, month: Month? = none, day: Figure? = none }

// An age, counted in the finest unit that the stone uses. Weeks and days come on top of the whole
// months.
pub type Age =
  | years(Int)
  | months(Int)
  | weeks(months: Int, weeks: Int)
  | days(months: Int, days: Int)

pub data Day { year: Year, month: Month, day: Figure }

// Masons borrowed 30 days for any month, or counted the day of birth, so their days are loose.
const spare_days = 2

// Until 1752, Britain and its colonies had a leap day in every fourth year.
const first_gregorian_year = 1753

pub fn Date.exists(self) -> Bool {
  month = @month else return true
  day = @day else return true
  1 <= day <= days_in(@year, month)
}

// Whether the death came before the birth, whatever the missing parts of the dates might be.
pub fn is_backward(born: Date, died: Date) -> Bool {
  whole_months(born.earliest(), died.latest()) < 0
}

// The least and the greatest age that the dates allow, in the same units as the stated one.
pub fn possible_ages(born: Date, died: Date, stated: Age) -> (Age, Age) {
  (
    age_like(stated, born.latest(), died.earliest()),
    age_like(stated, born.earliest(), died.latest()),
  )
}

// Whether the age could be right, on some days that the dates allow.
pub fn adds_up(born: Date, died: Date, stated: Age) -> Bool {
  (least, most) = possible_ages(born, died, stated)
  spare = if stated is :days(_, _) { spare_days } else { 0 }
  least.count() - spare <= stated.count() <= most.count() + spare
}

// A person is a year older on each birthday.
pub spec fn birthdays(born: Day, died: Day) -> Int {
  has_had_birthday = died.month > born.month or (died.month == born.month and died.day >= born.day)
  died.year - born.year - if has_had_birthday { 0 } else { 1 }
}

spec fn Date.allows(self, day: Day) -> Bool {
  day.year == @year
    and (@month is none or @month == day.month)
    and (@day is none or @day == day.day)
    and 1 <= day.day <= days_in(day.year, day.month)
}

// With both dates in full, an age in years passes only if it's exactly right.
pub proof fn full_dates_are_exact(born: Day, died: Day, years: Int) {
  require birthdays(born, died) >= 0

  spec birth = Date { year: born.year, month: born.month, day: born.day }
  spec death = Date { year: died.year, month: died.month, day: died.day }
  claim adds_up(birth, death, :years(years)) == (years == birthdays(born, died))
}

// However little of the dates is legible, a true age isn't questioned, and one that's two years out
// is.
pub proof fn partial_dates_are_fair(birth: Date, death: Date, born: Day, died: Day, years: Int) {
  require birth.allows(born) and death.allows(died) and birthdays(born, died) >= 0
  claim not is_backward(birth, death)
  claim if years == birthdays(born, died) { adds_up(birth, death, :years(years)) }
  claim if adds_up(birth, death, :years(years)) { -1 <= years - birthdays(born, died) <= 1 }
}

fn Age.count(self) -> Int {
  match self {
    :years(count) | :months(count) | :weeks(_, count) | :days(_, count) => count
  }
}

fn age_like(stated: Age, born: Day, died: Day) -> Age {
  months = max(whole_months(born, died), 0)
  match stated {
    :years(_) => :years(months / 12)
    :months(_) => :months(months)
    :weeks(whole, _) => :weeks(whole, (day_number(died, 0) - day_number(born, whole)).floor_div(7))
    :days(whole, _) => :days(whole, day_number(died, 0) - day_number(born, whole))
  }
}

fn Date.earliest(self) -> Day { Day { year: @year, month: @month else 1, day: @day else 1 } }

fn Date.latest(self) -> Day {
  month = @month else 12
  Day { year: @year, month, day: @day else days_in(@year, month) }
}

fn whole_months(from: Day, to: Day) -> Int {
  months = (to.year - from.year) * 12 + (to.month - from.month)
  if to.day < from.day { months - 1 } else { months }
}

// Numbers the day that's some calendar months after `day`. Its years begin in March, which puts
// the leap day last.
fn day_number(day: Day, months_later: Int) -> Int {
  months = day.year * 12 + day.month - 3 + months_later
  year = months / 12
  year * 365 + year / 4 - year / 100 + year / 400 + (months % 12 * 153 + 2) / 5 + day.day
}

fn days_in(year: Year, month: Month) -> Figure {
  is_leap = year % 4 == 0 and (year < first_gregorian_year or year % 100 != 0 or year % 400 == 0)
  match month {
    2 => if is_leap { 29 } else { 28 }
    4 | 6 | 9 | 11 => 30
    else => 31
  }
}
