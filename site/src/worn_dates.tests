// Worn figures and words, in and around dates and ages.
import ./date_helpers { findings, outcomes, sentence }
import ./dates { Finding, Outcome }

test "what can't be read isn't checked" {
  expect sentence("born 18?1 died 1860 aged 20") == "“AGED 20” can't be checked without both dates."
  expect sentence("born 1801 died 1860 aged 2?") == "Born 1801 and died 1860, with no age to check."
  expect findings("Rest in peace").is_empty()
}

test "a worn year keeps its place, so no other date or person takes it" {
  expect outcomes("born 1801 died 18?0 aged 59 erected 1875") == [:unchecked]
  expect outcomes("John 1801-1860 Mary 1805-18?0 aged 65") == [:unchecked, :unchecked]
  expect outcomes("John born 1801 died 18?0 Mary 1805-1870 aged 30") == [:flagged]
}

test "a worn date doesn't pair one person's B with another's D" {
  for john in [
    "b. 1801 d. 18?0", "b. 1801 - 18?0", "b. 1801 d. ...", "b. 18?1 d. 1860", "b. ... d. 1860",
  ] {
    expect outcomes("John {john} Mary d. 1870 aged 65") == [:unchecked]
  }
}

test "a date with no year, or one that's worn away, still keeps two people apart" {
  for date in ["9 May", "on the 9th of May", "May ????", "...", "?? ??? ????"] {
    expect outcomes("John born 3 May 1850 died {date} Mary died 1870 aged 65") == [:unchecked]
    expect outcomes("John born 1850 Mary born {date} died 1870 aged 65") == [:unchecked]
  }
}

test "worn words that may be a name still keep two dates apart" {
  for worn in ["...", "?? ????", "M?ry", "A?n M?y"] {
    expect outcomes("John 1860 {worn} 1870 aged 65") == [:unchecked]
  }
}

test "a worn word after an age doesn't stop the check, if it can't be the age's unit" {
  expect outcomes("born 1801 died 1860 aged 40\nR?st in peace") == [:flagged]
  expect outcomes("born 1801 died 1860 aged 59\nBel...ved wife") == [:adds_up]
}

test "a worn word stops the check of the age before it just if it may be a unit" (at: u8) {
  units = "years year yrs yr y months month mths mth mos mo m weeks week wks wk "
    + "days day dys ds d hours hour hrs hr minutes minute mins min"
  others = "beloved farewell blessed faithful greatly"
  for (words, expected) in [(units, Outcome.unchecked), (others, Outcome.flagged)] {
    for word in words.words() {
      for mark in ["?", "..."] {
        worn = "{word[..Int(at) % word.size]}{mark}{word[Int(at) % word.size + 1..]}"
        expect outcomes("born 1801 died 1860 aged 40 {worn}") == [expected]
      }
    }
  }
}

data CarvedLife { born: u8, lived: u8, age: u8?, is_span: Bool, has_other_dates: Bool }

// `years` are those of the birth and the death, as they're typed.
fn CarvedLife.text(self, years: [Text]) -> Text {
  age = if @age is some(stated) { "aged {stated}" } else { "" }
  (wedding, stone) = if @has_other_dates { ("married 1825", "erected 1875") } else { ("", "") }
  if @is_span {
    "Ann {years[0]} - 2 May {years[1]} {age} {stone}\n"
  } else {
    "Ann born May {years[0]} {wedding} died {years[1]} {age} {stone}\n"
  }
}

fn CarvedLife.years(self) -> List<Text> {
  born = 1700 + Int(@born)
  ["{born}", "{born + Int(@lived)}"]
}

fn judged(typed: Str) -> List<Finding> { findings(typed).filter(it => it.outcome != :unchecked) }

fn carved_in_full(lives: [CarvedLife]) -> Text {
  lives.map(life => life.text(life.years())).join("")
}

test "a worn year leaves its own person unchecked, and everyone else as they were" (
  before: List<CarvedLife>,
  life: CarvedLife,
  after: List<CarvedLife>,
  is_death: Bool,
  figure: u8,
) {
  (above, below) = (carved_in_full(before.first_items(2)), carved_in_full(after.first_items(2)))
  (part, at) = (if is_death { 1 } else { 0 }, Int(figure) % 4)
  for mark in ["?", "..."] {
    var years = life.years()
    years[part] = "{years[part][..at]}{mark}{years[part][at + 1..]}"
    expect judged(above + life.text(years) + below) == judged(above) + judged(below)
  }
}
