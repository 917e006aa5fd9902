// What the date check says of one person.
import ./date_helpers { findings, outcomes, sentence }

test "an age that doesn't fit is flagged, with the sum" {
  typed = "Born 3 May 1801\nDied 2 May 1860\nAged 59 years"
  expect outcomes(typed) == [:flagged]
  expect sentence(typed)
    == "Born 3 May 1801 and died 2 May 1860 makes 58 years, which doesn't fit “AGED 59 YEARS”."
  expect sentence("1801-1860 aged 50")
    == "Born 1801 and died 1860 makes 58 years to 59 years, which doesn't fit “AGED 50”."
}

test "an age that fits isn't flagged" {
  for typed in [
    "born at Leeds 3 May 1801, married 1825, departed this life 3 May 1860 aged 59",
    "born 3 May 1801, fell asleep 2 May 1860 in her 59th year",
    "1801 - 1860 aged 58",
    "born 1801, lost at sea June 1840 aged 39",
    "born 1801 died in the 60th year of his age, 3 May 1860",
    "born 1801 died aged 59 on 3 May 1860",
  ] {
    expect outcomes(typed) == [:adds_up]
  }
}

test "a child's months and days are checked" {
  expect outcomes("born 20 Jan 1850 died 30 Mar 1851 aged 1 yr 2 mos 10 days") == [:adds_up]
  expect sentence("born 20 Jan 1850 died 30 Mar 1851 aged 1 yr 2 mos 20 days")
    .contains("makes 1 year 2 months and 10 days,")
  expect sentence("born 20 Jan 1850 died 10 Mar 1850 aged 2 mos 20 days")
    .contains("makes 2 months less 10 days,")
  expect sentence("born 20 Jan 1850 died 10 Mar 1850 aged 7 months").contains("makes 1 month,")
}

test "impossible dates are flagged, with an age or without" {
  expect findings("Erected Feb 30 1850")
    == [Finding { outcome: :flagged, text: "There was no 30 February 1850." }]
  expect outcomes("born 31 April 1801 died 1860 aged 59") == [:flagged]
  expect sentence("1868-1860") == "Born 1868 and died 1860 puts the death before the birth."
}

test "no run of clues makes it panic" (picks: List<u8>) {
  pieces = [
    "BORN", "DIED", "ALSO", "AGED 3", "AGED 0 MOS 9 DS", "0TH YEAR", "31 APR", "1801", "1799", "?",
  ]
  _ = check(picks.map(pick => "{pieces[Int(pick) % pieces.size]}").join(" "))
}

test "an age in hours isn't checked, but its dates are" {
  expect outcomes("born 3 May 1850 died 3 May 1850 aged 6 hours") == [:unchecked]
  expect outcomes("born 3 May 1850 died 3 May 1850 aged 1 hr 30 m") == [:unchecked]
  expect sentence("born 3 May 1850 died 2 May 1850 aged 6 hours")
    == "Born 3 May 1850 and died 2 May 1850 puts the death before the birth."
  expect outcomes("1801 - 1860 aged 40, 2 hours after his wife") == [:flagged]
}

test "an age goes unchecked only if it's all in hours or minutes" (amount: u8, is_spaced: Bool) {
  space = if is_spaced { " " } else { "" }
  for unit in "hours hour hrs hr minutes minute mins min".words() {
    life = "born 1 Jan 1850 died 1 Jan 1850 aged {amount}{space}{unit}"
    expect outcomes(life) == [:unchecked]
    expect outcomes("{life} & 5 mins") == [:unchecked]
    expect outcomes("{life} & 5 days") == [:flagged]
  }
}
