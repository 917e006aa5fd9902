// Whose date is whose. Burials and worn words have their own files.
import ./date_helpers { CarvedDate, Wording, findings, outcomes, sentence }
import ./dates { Finding }

test "each person on a family's stone is checked by their own dates" {
  expect outcomes("John 1801-1860 aged 59 Mary 1805-1870 aged 60") == [:adds_up, :flagged]
  expect outcomes("John died 1860 aged 59 Mary born 1805 died 1870 aged 65")
    == [:unchecked, :adds_up]
  expect outcomes("John born 1801 died 1860 also Mary aged 3") == [:unchecked, :unchecked]
  expect outcomes("John born 1801 died 18?0 Mary died 1870 aged 65") == [:unchecked]
}

test "two dates side by side are checked, however the second begins" {
  for dates in [
    "3.4.1801 - 5.6.1860",
    "A.D. 1801 - A.D. 1860",
    "the 3rd May 1801 - the 5th June 1860",
    "3 May 1801 - ?5 June 1860",
    "3 May 1801 - 5 J?ne 1860",
  ] {
    expect outcomes("{dates} aged 40") == [:flagged]
    expect outcomes("{dates} aged 59") == [:adds_up]
  }
}

test "a date with no label is a death if any wording of an age follows it" {
  for age in ["in his 20th year", "in the 20th year of her age", "A.D. aged 20"] {
    expect outcomes("born 1801, lost at sea June 1840 {age}") == [:flagged]
  }
}

test "a family's dates come to the same, however they're worded" (
  lives: List<(CarvedDate, CarvedDate, u8, Wording)>,
) {
  var carved = "", expected = List<Finding>()
  for (birth, death, age, wording) in lives.first_items(3) {
    ((plain_born, born), (plain_died, died)) = (birth.wordings(), death.wordings())
    expected += findings("born {plain_born} died {plain_died} aged {age}")
    carved += wording.of(born, died, "aged {age}")
  }

  expect findings(carved).sorted_by(it => it.text) == expected.sorted_by(it => it.text)
}

test "a word for dying that has no date doesn't stop the check" {
  soldier = "John Lee\nwho died for his country\n1895 - 1917\naged"
  expect sentence("{soldier} 30")
    == "Born 1895 and died 1917 makes 21 years to 22 years, which doesn't fit “AGED 30”."
  sleeper = "John Lee\nborn 3 May 1801\nwho departed this life\nand fell asleep 9 May 1860\naged"
  expect sentence("{sleeper} 40")
    == "Born 3 May 1801 and died 9 May 1860 makes 59 years, which doesn't fit “AGED 40”."
  expect outcomes("{soldier} 22") == [:adds_up] and outcomes("{sleeper} 59") == [:adds_up]
  expect sentence("John Lee\nwho died for his country\n1917 - 1895")
    == "Born 1917 and died 1895 puts the death before the birth."

  for typed in [
    "In memory of the departed\nJohn Lee\n1801 - 1860\naged 40",
    "John Lee, departed\n1801 - 1860\naged 40",
    "born at Leeds\ndied at Ypres\n1895 - 1917\naged 30",
    "1895 - 1917\nwho died 3 days after his son\naged 30\nerected 1920",
    "1895 - 1917\ndied of wounds\nburied 6 May 1917\naged 30",
    "died in the Great War 1914-1918\naged 22",
  ] {
    expect outcomes(typed) == [:flagged]
  }
}

test "a word for dying keeps a date that's its own" {
  expect outcomes("John Lee\nborn 1801\ndied at Leeds\n1860\naged 40") == [:flagged]
  expect outcomes("born 1801 died aged 40 at Leeds 1860") == [:flagged]
  expect outcomes("born 1801 died at Leeds 1860\n1805 - 1870 aged 65") == [:unchecked, :adds_up]
  expect not outcomes("born 1701 died on 2 Feb 1748/1749 aged 47").has(:flagged)
  expect outcomes("John 1801-1860 Mary died aged 65 on 3 May 1870") == [:unchecked, :unchecked]
  expect outcomes(
    "John Lee\nborn 1801\ndied 1860\naged 59\nalso Mary who died in infancy\nalso Ann\n1830 - 1900\naged 70"
  ) == [:adds_up, :adds_up]
}

test "a death that has only an age is another person's if the next one has an age too" {
  expect outcomes("John born 1801 died aged 3 Mary died 1870 aged 65") == [:unchecked, :unchecked]
  expect outcomes("John born 1801 departed aged 40 and fell asleep 1860") == [:flagged]
}

// Puts one of the `words` above about half of the lines.
fn with_asides(lines: [Text], picks: [u8], words: [Str]) -> Text {
  var carved = ""
  for at, line in lines {
    aside = words.get(Int(picks.get(at) else 255) % (2 * words.size)) else ""
    carved.add("{aside}\n{line}\n")
  }

  carved
}

test "words for birth and dying that have no date make no difference, wherever they come" (
  lives: List<(CarvedDate, CarvedDate, u8, u8)>,
  picks: List<u8>,
) {
  var lines = List<Text>()
  for (birth, death, age, form) in lives.first_items(3) {
    (born, died) = (birth.wordings().1, death.wordings().1)
    lines += match form % 4 {
      0 => ["Ann Lee", "{born} - {died}", "aged {age}"].list()
      1 => ["John", "born {born}", "died {died}", "aged {age}"].list()
      2 => ["John", "born {born}", "lost at sea {died} aged {age}"].list()
      else => ["John", "born {born}", "died {died}", "buried {died}", "aged {age}"].list()
    }
  }

  asides: [Str] = [
    "who died for his country",
    "the departed",
    "fell asleep in Jesus",
    "born at Leeds",
    "born at Leeds and died at Ypres",
  ]
  expect findings(with_asides(lines, picks, asides)) == findings(lines.join("\n"))
}
