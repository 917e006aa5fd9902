import ./marks

fn findings(typed: Str) -> List<Finding> { check(marks.spell(marks.parse(typed))) }

fn outcomes(typed: Str) -> List<Outcome> { findings(typed).map(finding => finding.outcome) }

fn sentence(typed: Str) -> Text { findings(typed).map(finding => finding.text).join(" ") }

test "an age that doesn't fit is flagged, with the sum" {
  typed = "Born 3 May 1801\nDied 2 May 1860\nAged 59 years"
  expect outcomes(typed) == [:flagged]
  expect sentence(typed)
    == "Born 3 May 1801 and died 2 May 1860 makes 58 years, which doesn't fit “AGED 59 YEARS”."
  expect sentence("1801-1860 aged 50")
    == "Born 1801 and died 1860 makes 58 years to 59 years, which doesn't fit “AGED 50”."
}

test "an age that fits isn't flagged" {
  for typed in [
    "born at Leeds 3 May 1801, married 1825, departed this life 3 May 1860 aged 59",
    "born 3 May 1801, fell asleep 2 May 1860 in her 59th year",
    "1801 - 1860 aged 58",
    "born 1801, lost at sea June 1840 aged 39",
    "born 1801 died in the 60th year of his age, 3 May 1860",
    "born 1801 died aged 59 on 3 May 1860",
  ] {
    expect outcomes(typed) == [:adds_up]
  }
}

test "a child's months and days are checked" {
  expect outcomes("born 20 Jan 1850 died 30 Mar 1851 aged 1 yr 2 mos 10 days") == [:adds_up]
  expect sentence("born 20 Jan 1850 died 30 Mar 1851 aged 1 yr 2 mos 20 days")
    .contains("makes 1 year 2 months and 10 days,")
  expect sentence("born 20 Jan 1850 died 10 Mar 1850 aged 2 mos 20 days")
    .contains("makes 2 months less 10 days,")
  expect sentence("born 20 Jan 1850 died 10 Mar 1850 aged 7 months").contains("makes 1 month,")
}

test "impossible dates are flagged, with an age or without" {
  expect findings("Erected Feb 30 1850")
    == [Finding { outcome: :flagged, text: "There was no 30 February 1850." }]
  expect outcomes("born 31 April 1801 died 1860 aged 59") == [:flagged]
  expect sentence("1868-1860") == "Born 1868 and died 1860 puts the death before the birth."
}

test "each person on a family's stone is checked by their own dates" {
  expect outcomes("John 1801-1860 aged 59 Mary 1805-1870 aged 60") == [:adds_up, :flagged]
  expect outcomes("John died 1860 aged 59 Mary born 1805 died 1870 aged 65")
    == [:unchecked, :adds_up]
  expect outcomes("John born 1801 died 1860 also Mary aged 3") == [:unchecked, :unchecked]
  expect outcomes("John born 1801 died 18?0 Mary died 1870 aged 65") == [:unchecked]
}

test "what can't be read isn't checked" {
  expect sentence("born 18?1 died 1860 aged 20") == "“AGED 20” can't be checked without both dates."
  expect sentence("born 1801 died 1860 aged 2?") == "Born 1801 and died 1860, with no age to check."
  expect findings("Rest in peace").is_empty()
}

test "a worn year keeps its place, so no other date or person takes it" {
  expect outcomes("born 1801 died 18?0 aged 59 erected 1875") == [:unchecked]
  expect outcomes("John 1801-1860 Mary 1805-18?0 aged 65") == [:unchecked, :unchecked]
  expect outcomes("John born 1801 died 18?0 Mary 1805-1870 aged 30") == [:flagged]
}

test "no run of clues makes it panic" (picks: List<u8>) {
  pieces = [
    "BORN", "DIED", "ALSO", "AGED 3", "AGED 0 MOS 9 DS", "0TH YEAR", "31 APR", "1801", "1799", "?",
  ]
  _ = check(picks.map(pick => "{pieces[Int(pick) % pieces.size]}").join(" "))
}

test "a lone B and D before two dates mean born and died" {
  expect outcomes("b. 1801 d. 1860 aged 40") == [:flagged]
  expect outcomes("b. 1801 d. 1860 aged 59") == [:adds_up]
  expect outcomes("b. 1691/2 d. 1748 aged 40") == [:flagged]
}

test "an initial, or the D of A.D., isn't taken for born or died" {
  expect outcomes("Mary D. 1801 - 1860 aged 59") == [:adds_up]
  expect outcomes("born A.D. 1801 died A.D. 1860 aged 59") == [:adds_up]
  expect outcomes("John B. 1801 - 1860 aged 59 Mary D. 1805 - 1870 aged 65") == [:adds_up, :adds_up]
  expect outcomes("b. 1801 erected A.D. 1860 aged 40") == [:unchecked]
  expect outcomes("John B. Sm?th 1801 Mary D. 1860 aged 40") == [:unchecked]
  expect outcomes("b. 1801 buried April 31 d 1860") == [:flagged]
}

test "a worn date doesn't pair one person's B with another's D" {
  for john in [
    "b. 1801 d. 18?0", "b. 1801 - 18?0", "b. 1801 d. ...", "b. 18?1 d. 1860", "b. ... d. 1860",
  ] {
    expect outcomes("John {john} Mary d. 1870 aged 65") == [:unchecked]
  }
}

test "ye in a date counts as the" {
  expect sentence("born May ye 3 1691 died Feb ye 2 1748 aged 57").contains("makes 56 years, which")
  expect outcomes("born May ye 3 1691 died Feb ye 2 1748 aged 56") == [:adds_up]
  expect findings("died April ye 31st 1748")
    == [Finding { outcome: :flagged, text: "There was no 31 April 1748." }]
}

data CarvedDate { day: u8, month: u8, year: u8, form: u8 }

// Writes the date plainly, and as a mason might. Its month may have no such day.
fn CarvedDate.wordings(self) -> (Text, Text) {
  (day, year) = (31 - @day % 31, 1690 + Int(@year))
  month = time.month_names[@month % 12]
  full = "{day} {month} {year}"
  match @form % 9 {
    0 => (full, "{month} ye {day} {year}")
    1 => (full, "ye {day}th day of {month} in ye year of our Lord {year}")
    2 => (full, "the {day}th of {month[..3]}. A.D. {year}")
    3 => (full, "{month} the {day}d, {year} A.D.")
    4 => ("{month} {year}", "?{day % 10} {month} {year}")
    5 => ("{year}", "{day} ?{month[1..]} {year}")
    6 => ("{year}", "{day}.{@month % 12 + 1}.{year}")
    7 => ("{year}", "A.D. {year}")
    else => (full, full)
  }
}

type Wording =
  | in_full
  | initials
  | initials_far_apart
  | age_before_death
  | side_by_side
  | lost_at_sea

fn Wording.of(self, born: Str, died: Str, age: Str) -> Text {
  match self {
    :in_full => "Mary D. Lee born {born} died {died} {age}\n"
    :initials => "Mary D. b. {born} d. {died} {age}\n"
    :initials_far_apart => "Ann B.{born}\nwife of John D. Lee\nD.{died} {age}\n"
    :age_before_death => "John b. {born} {age} d. {died}\n"
    :side_by_side => "Ann Lee {born} - {died} {age}\n"
    :lost_at_sea => "John born {born} lost at sea {died} {age}\n"
  }
}

test "a family's dates come to the same, however they're worded" (
  lives: List<(CarvedDate, CarvedDate, u8, Wording)>,
) {
  var carved = "", expected = List<Finding>()
  for (birth, death, age, wording) in lives.first_items(3) {
    ((plain_born, born), (plain_died, died)) = (birth.wordings(), death.wordings())
    expected += findings("born {plain_born} died {plain_died} aged {age}")
    carved += wording.of(born, died, "aged {age}")
  }

  expect findings(carved).sorted_by(it => it.text) == expected.sorted_by(it => it.text)
}

test "each way of introducing an age comes to the same as AGED" (
  lives: List<(CarvedDate, CarvedDate, u8, Wording)>,
  pick: u8,
) {
  amount = ["", " years", " mos 3 days", "?", " m?nths"][Int(pick) % 5]
  carved = lives.first_items(3)
    .map(
      ((birth, death, age, wording)) => wording.of(
        birth.wordings().1,
        death.wordings().1,
        "aged {age}{amount}",
      )
    )
    .join("")
  for (typed, quoted) in [
    ("at the age of", "AGE OF"), ("at age of", "AGE OF"), ("age of", "AGE OF"), ("Æt.", "ÆT"),
    ("aet.", "AET"),
  ] {
    expect findings(carved.replace("aged", typed))
      == findings(carved).map(it => Finding { ..it, text: it.text.replace("AGED", quoted) })
  }
}

test "a burial after a death adds a flag if its day is impossible, and changes nothing else" (
  lives: List<(CarvedDate, CarvedDate, CarvedDate, u8, Wording)>,
  pick: u8,
) {
  label =
    ["buried", "interred", "at Leeds and was buried", "buried on", "interred on"][Int(pick) % 5]
  var carved = "", expected = List<Finding>()
  for (birth, death, burial, age, wording) in lives.first_items(3) {
    (born, died, buried) = (birth.wordings().1, death.wordings().1, burial.wordings().1)

    // A lone date with no label isn't known for a death, so there the burial stands for one.
    carved += wording.of(born, "{died} {label} {buried}", "aged {age}")
    expected += if wording == :lost_at_sea {
      findings("born {born} died {buried} aged {age}") + findings(died)
    } else {
      findings("born {born} died {died} aged {age}") + findings(buried)
    }
  }

  expect findings(carved).sorted_by(it => it.text) == expected.sorted_by(it => it.text)
}

test "an infant's age in mths or a wk isn't taken for years" {
  expect outcomes("born 3 May 1850 died 9 Nov 1850 aged 6 mths") == [:adds_up]
  expect sentence("born 3 May 1850 died 9 Nov 1850 aged 8 mths").contains("makes 6 months, which")
  expect outcomes("born 3 May 1850 died 10 May 1850 aged 1 wk") == [:adds_up]
}

test "an age in hours isn't checked, but its dates are" {
  expect outcomes("born 3 May 1850 died 3 May 1850 aged 6 hours") == [:unchecked]
  expect outcomes("born 3 May 1850 died 3 May 1850 aged 1 hr 30 m") == [:unchecked]
  expect sentence("born 3 May 1850 died 2 May 1850 aged 6 hours")
    == "Born 3 May 1850 and died 2 May 1850 puts the death before the birth."
  expect outcomes("1801 - 1860 aged 40, 2 hours after his wife") == [:flagged]
}

type Amount = Int where 1 <= it <= 4

test "in every unit, a true age fits and a false one is flagged" (amount: Amount, is_spaced: Bool) {
  space = if is_spaced { " " } else { "" }
  for (units, died) in [
    ("years year yrs yr y", "1 Jan {1850 + amount}"),
    ("months month mths mth mos mo m", "1 {time.month_names[amount]} 1850"),
    ("weeks week wks wk", "{1 + 7 * amount} Jan 1850"),
    ("days day dys ds d", "{1 + amount} Jan 1850"),
  ] {
    for unit in units.words() {
      for hours in ["", " and 6 hours"] {
        life = "born 1 Jan 1850 died {died} aged"
        expect outcomes("{life} {amount}{space}{unit}{hours}") == [:adds_up]
        expect outcomes("{life} {amount + 3}{space}{unit}{hours}") == [:flagged]
      }
    }
  }
}

test "an age goes unchecked only if it's all in hours or minutes" (amount: u8, is_spaced: Bool) {
  space = if is_spaced { " " } else { "" }
  for unit in "hours hour hrs hr minutes minute mins min".words() {
    life = "born 1 Jan 1850 died 1 Jan 1850 aged {amount}{space}{unit}"
    expect outcomes(life) == [:unchecked]
    expect outcomes("{life} & 5 mins") == [:unchecked]
    expect outcomes("{life} & 5 days") == [:flagged]
  }
}

data CarvedLife { born: u8, lived: u8, age: u8?, is_span: Bool, has_other_dates: Bool }

// `years` are those of the birth and the death, as they're typed.
fn CarvedLife.text(self, years: [Text]) -> Text {
  age = if @age is some(stated) { "aged {stated}" } else { "" }
  (wedding, stone) = if @has_other_dates { ("married 1825", "erected 1875") } else { ("", "") }
  if @is_span {
    "Ann {years[0]} - 2 May {years[1]} {age} {stone}\n"
  } else {
    "Ann born May {years[0]} {wedding} died {years[1]} {age} {stone}\n"
  }
}

fn CarvedLife.years(self) -> List<Text> {
  born = 1700 + Int(@born)
  ["{born}", "{born + Int(@lived)}"]
}

fn judged(typed: Str) -> List<Finding> { findings(typed).filter(it => it.outcome != :unchecked) }

test "a worn year leaves its own person unchecked, and everyone else as they were" (
  before: List<CarvedLife>,
  life: CarvedLife,
  after: List<CarvedLife>,
  is_death: Bool,
  figure: u8,
) {
  (above, below) = (carved_in_full(before.first_items(2)), carved_in_full(after.first_items(2)))
  (part, at) = (if is_death { 1 } else { 0 }, Int(figure) % 4)
  for mark in ["?", "..."] {
    var years = life.years()
    years[part] = "{years[part][..at]}{mark}{years[part][at + 1..]}"
    expect judged(above + life.text(years) + below) == judged(above) + judged(below)
  }
}

fn carved_in_full(lives: [CarvedLife]) -> Text {
  lives.map(life => life.text(life.years())).join("")
}

test "two dates side by side are checked, however the second begins" {
  for dates in [
    "3.4.1801 - 5.6.1860",
    "A.D. 1801 - A.D. 1860",
    "the 3rd May 1801 - the 5th June 1860",
    "3 May 1801 - ?5 June 1860",
    "3 May 1801 - 5 J?ne 1860",
  ] {
    expect outcomes("{dates} aged 40") == [:flagged]
    expect outcomes("{dates} aged 59") == [:adds_up]
  }
}

test "a date with no label is a death if any wording of an age follows it" {
  for age in ["in his 20th year", "in the 20th year of her age", "A.D. aged 20"] {
    expect outcomes("born 1801, lost at sea June 1840 {age}") == [:flagged]
  }
}

test "worn words that may be a name still keep two dates apart" {
  for worn in ["...", "?? ????", "M?ry", "A?n M?y"] {
    expect outcomes("John 1860 {worn} 1870 aged 65") == [:unchecked]
  }
}

test "a worn word after an age doesn't stop the check, if it can't be the age's unit" {
  expect outcomes("born 1801 died 1860 aged 40\nR?st in peace") == [:flagged]
  expect outcomes("born 1801 died 1860 aged 59\nBel...ved wife") == [:adds_up]
}

test "a worn word stops the check of the age before it just if it may be a unit" (at: u8) {
  units = "years year yrs yr y months month mths mth mos mo m weeks week wks wk "
    + "days day dys ds d hours hour hrs hr minutes minute mins min"
  others = "beloved farewell blessed faithful greatly"
  for (words, expected) in [(units, Outcome.unchecked), (others, Outcome.flagged)] {
    for word in words.words() {
      for mark in ["?", "..."] {
        worn = "{word[..Int(at) % word.size]}{mark}{word[Int(at) % word.size + 1..]}"
        expect outcomes("born 1801 died 1860 aged 40 {worn}") == [expected]
      }
    }
  }
}

test "AGE OF, ÆT and AET introduce an age" {
  for words in ["at the age of", "Æt.", "aet."] {
    expect outcomes("born 1801 died 1860 {words} 40") == [:flagged]
    expect outcomes("born 1801 died 1860 {words} 59") == [:adds_up]
  }

  expect sentence("born 1801 died 1860 at the age of 59")
    == "Born 1801 and died 1860 fits “AGE OF 59”."
}

test "a burial doesn't take the age away from the death before it" {
  expect outcomes("born 1801 died 3 May 1860 buried 6 May 1860 aged 40") == [:flagged]
  expect sentence("born 1801 died 3 May 1860 buried 6 May 1860 aged 59")
    == "Born 1801 and died 3 May 1860 fits “AGED 59”."
  expect findings("born 1801 died 28 April 1860 buried 31 April 1860 aged 59") == [
    Finding { outcome: :flagged, text: "There was no 31 April 1860." },
    Finding { outcome: :adds_up, text: "Born 1801 and died 28 April 1860 fits “AGED 59”." },
  ]
}

test "a burial still stands for a death that has no date" {
  expect outcomes("born 1801 buried 6 May 1860 aged 40") == [:flagged]
  expect outcomes("born 1801 died at sea, buried 6 May 1860 aged 40") == [:flagged]
  expect outcomes("John born 1801 died 1860 also Mary buried 1870 aged 65")
    == [:unchecked, :unchecked]
  expect outcomes("John 1801-1860 aged 59 Mary buried 1870 aged 65") == [:adds_up, :unchecked]
}

test "a burial on a date doesn't take the age away either" {
  for burial in ["buried on 6 May 1860", "interred on the 6th of May 1860"] {
    expect outcomes("born 1801 died 3 May 1860 {burial} aged 40") == [:flagged]
    expect sentence("born 1801 died 3 May 1860 {burial} aged 59")
      == "Born 1801 and died 3 May 1860 fits “AGED 59”."
  }
}

test "ON after BURIED or INTERRED makes no difference, whatever is around it" (picks: List<u8>) {
  pieces = [
    "BURIED", "INTERRED", "BORN", "DIED", "B", "D", "ALSO", "AGED 40", "THE", "31 APR", "6 M?Y",
    "1801", "1860", "18?0", "HILL",
  ]
  plain = picks.map(pick => "{pieces[Int(pick) % pieces.size]}").join(" ")
  expect check(plain.replace("BURIED", "BURIED ON").replace("INTERRED", "INTERRED ON"))
    == check(plain)
}

test "a word for dying that has no date doesn't stop the check" {
  soldier = "John Lee\nwho died for his country\n1895 - 1917\naged"
  expect sentence("{soldier} 30")
    == "Born 1895 and died 1917 makes 21 years to 22 years, which doesn't fit “AGED 30”."
  sleeper = "John Lee\nborn 3 May 1801\nwho departed this life\nand fell asleep 9 May 1860\naged"
  expect sentence("{sleeper} 40")
    == "Born 3 May 1801 and died 9 May 1860 makes 59 years, which doesn't fit “AGED 40”."
  expect outcomes("{soldier} 22") == [:adds_up] and outcomes("{sleeper} 59") == [:adds_up]
  expect sentence("John Lee\nwho died for his country\n1917 - 1895")
    == "Born 1917 and died 1895 puts the death before the birth."

  for typed in [
    "In memory of the departed\nJohn Lee\n1801 - 1860\naged 40",
    "John Lee, departed\n1801 - 1860\naged 40",
    "born at Leeds\ndied at Ypres\n1895 - 1917\naged 30",
    "1895 - 1917\nwho died 3 days after his son\naged 30\nerected 1920",
    "1895 - 1917\ndied of wounds\nburied 6 May 1917\naged 30",
    "died in the Great War 1914-1918\naged 22",
  ] {
    expect outcomes(typed) == [:flagged]
  }
}

test "a word for dying keeps a date that's its own" {
  expect outcomes("John Lee\nborn 1801\ndied at Leeds\n1860\naged 40") == [:flagged]
  expect outcomes("born 1801 died aged 40 at Leeds 1860") == [:flagged]
  expect outcomes("born 1801 died at Leeds 1860\n1805 - 1870 aged 65") == [:unchecked, :adds_up]
  expect not outcomes("born 1701 died on 2 Feb 1748/1749 aged 47").has(:flagged)
  expect outcomes("John 1801-1860 Mary died aged 65 on 3 May 1870") == [:unchecked, :unchecked]
  expect outcomes(
    "John Lee\nborn 1801\ndied 1860\naged 59\nalso Mary who died in infancy\nalso Ann\n1830 - 1900\naged 70"
  ) == [:adds_up, :adds_up]
}

test "a death that has only an age is another person's if the next one has an age too" {
  expect outcomes("John born 1801 died aged 3 Mary died 1870 aged 65") == [:unchecked, :unchecked]
  expect outcomes("John born 1801 departed aged 40 and fell asleep 1860") == [:flagged]
}

test "a date with no year, or one that's worn away, still keeps two people apart" {
  for date in ["9 May", "on the 9th of May", "May ????", "...", "?? ??? ????"] {
    expect outcomes("John born 3 May 1850 died {date} Mary died 1870 aged 65") == [:unchecked]
    expect outcomes("John born 1850 Mary born {date} died 1870 aged 65") == [:unchecked]
  }
}

// Puts one of the `words` above about half of the lines.
fn with_asides(lines: [Text], picks: [u8], words: [Str]) -> Text {
  var carved = ""
  for at, line in lines {
    aside = words.get(Int(picks.get(at) else 255) % (2 * words.size)) else ""
    carved.add("{aside}\n{line}\n")
  }

  carved
}

test "words for birth and dying that have no date make no difference, wherever they come" (
  lives: List<(CarvedDate, CarvedDate, u8, u8)>,
  picks: List<u8>,
) {
  var lines = List<Text>()
  for (birth, death, age, form) in lives.first_items(3) {
    (born, died) = (birth.wordings().1, death.wordings().1)
    lines += match form % 4 {
      0 => ["Ann Lee", "{born} - {died}", "aged {age}"].list()
      1 => ["John", "born {born}", "died {died}", "aged {age}"].list()
      2 => ["John", "born {born}", "lost at sea {died} aged {age}"].list()
      else => ["John", "born {born}", "died {died}", "buried {died}", "aged {age}"].list()
    }
  }

  asides: [Str] = [
    "who died for his country",
    "the departed",
    "fell asleep in Jesus",
    "born at Leeds",
    "born at Leeds and died at Ypres",
  ]
  expect findings(with_asides(lines, picks, asides)) == findings(lines.join("\n"))
}
