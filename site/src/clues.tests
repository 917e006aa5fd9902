import ./marks

fn clues_in(typed: Str) -> List<Clue> {
  find(marks.spell(marks.parse(typed))).filter(clue => clue != :other)
}

fn age_in(typed: Str) -> Age? {
  if clues_in(typed) is [:age(some(stated))] { stated.age } else { none }
}

test "a date is read in the ways that masons write it" {
  for typed in [
    "3 Feb 1801",
    "February 3rd, 1801",
    "Feby. the 3d 1801",
    "on the 3rd day of February A.D. 1801",
    "3rd of Febr in the year of our Lord 1801",
  ] {
    expect clues_in(typed) == [:date(Date { year: 1801, month: 2, day: 3 })]
  }
}

test "only the legible parts of a date are used" {
  for typed in ["May 1801", "1? May 1801", "May ?3 1801", "May 1?th 1801"] {
    expect clues_in(typed) == [:date(Date { year: 1801, month: 5 })]
  }

  expect clues_in("3 M?y 1801") == [:date(Date { year: 1801 })]
  expect clues_in("3.4.1801") == [:date(Date { year: 1801 })]
  expect clues_in("3 May 18?1") == [:date(none)]
  expect clues_in("May 18?1 1860") == [:date(none), :date(Date { year: 1860 })]
}

test "a worn day isn't taken for a worn year" {
  for day in ["12??", "3?h", "2...", "...2", "1?"] {
    expect clues_in("{day} May 1801") == [:date(Date { year: 1801, month: 5 })]
  }

  for year in ["18??", "18...", "1???", "...1"] {
    expect clues_in("3 May {year} died") == [:date(none), :died]
  }
}

test "an age is counted in its finest unit" {
  expect age_in("aged 67") == :years(67)
  expect age_in("Æ 67yrs") == :years(67)
  expect age_in("in the 67th year of her age") == :years(66)
  expect age_in("aged 3 years & 2 months") == :months(38)
  expect age_in("aged 6 weeks") == :weeks(0, 6)
  expect age_in("aged 1 yr. 2 mos. 5 ds.") == :days(14, 5)
  expect age_in("aged 3 years ? months") == :years(3)
}

test "a worn age, or a worn unit, isn't guessed at" {
  expect clues_in("aged 6?") == [:age(none)]
  expect clues_in("aged 11 m?nths") == [:age(none)]
}

test "an age keeps its wording" {
  expect clues_in("died aged 9 days. Rest")
    == [:died, :age(StatedAge { age: :days(0, 9), wording: "AGED 9 DAYS" })]
}

test "no text makes it panic" (text: Text, picks: List<u8>) {
  pieces = [
    "AGED", "3", "0TH", "YEAR", "YEARS", "AND", "MAY", "1801", "?", "…", "7É", "FELL",
    "99999999999999999999",
  ]
  _ = find(text)
  _ = find(picks.map(pick => "{pieces[Int(pick) % pieces.size]}").join(" "))
}
