// For the tests of the date check: what it makes of some typing, and ways to carve a life.
import time
import ./dates { Finding, Outcome }
import ./marks

pub fn findings(typed: Str) -> List<Finding> { dates.check(marks.spell(marks.parse(typed))) }

pub fn outcomes(typed: Str) -> List<Outcome> { findings(typed).map(finding => finding.outcome) }

pub fn sentence(typed: Str) -> Text { findings(typed).map(finding => finding.text).join(" ") }

pub data CarvedDate { day: u8, month: u8, year: u8, form: u8 }

// Writes the date plainly, and as a mason might. Its month may have no such day.
pub fn CarvedDate.wordings(self) -> (Text, Text) {
  (day, year) = (31 - @day % 31, 1690 + Int(@year))
  month = time.month_names[@month % 12]
  full = "{day} {month} {year}"
  match @form % 9 {
    0 => (full, "{month} ye {day} {year}")
    1 => (full, "ye {day}th day of {month} in ye year of our Lord {year}")
    2 => (full, "the {day}th of {month[..3]}. A.D. {year}")
    3 => (full, "{month} the {day}d, {year} A.D.")
    4 => ("{month} {year}", "?{day % 10} {month} {year}")
    5 => ("{year}", "{day} ?{month[1..]} {year}")
    6 => ("{year}", "{day}.{@month % 12 + 1}.{year}")
    7 => ("{year}", "A.D. {year}")
    else => (full, full)
  }
}

pub type Wording =
  | in_full
  | initials
  | initials_far_apart
  | age_before_death
  | side_by_side
  | lost_at_sea

pub fn Wording.of(self, born: Str, died: Str, age: Str) -> Text {
  match self {
    :in_full => "Mary D. Lee born {born} died {died} {age}\n"
    :initials => "Mary D. b. {born} d. {died} {age}\n"
    :initials_far_apart => "Ann B.{born}\nwife of John D. Lee\nD.{died} {age}\n"
    :age_before_death => "John b. {born} {age} d. {died}\n"
    :side_by_side => "Ann Lee {born} - {died} {age}\n"
    :lost_at_sea => "John born {born} lost at sea {died} {age}\n"
  }
}
