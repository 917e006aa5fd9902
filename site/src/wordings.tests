// The ways that masons write a label, a date or an age, as the date check takes them.
import time
import ./date_helpers { CarvedDate, Wording, findings, outcomes, sentence }
import ./dates { Finding }

test "a lone B and D before two dates mean born and died" {
  expect outcomes("b. 1801 d. 1860 aged 40") == [:flagged]
  expect outcomes("b. 1801 d. 1860 aged 59") == [:adds_up]
  expect outcomes("b. 1691/2 d. 1748 aged 40") == [:flagged]
}

test "an initial, or the D of A.D., isn't taken for born or died" {
  expect outcomes("Mary D. 1801 - 1860 aged 59") == [:adds_up]
  expect outcomes("born A.D. 1801 died A.D. 1860 aged 59") == [:adds_up]
  expect outcomes("John B. 1801 - 1860 aged 59 Mary D. 1805 - 1870 aged 65") == [:adds_up, :adds_up]
  expect outcomes("b. 1801 erected A.D. 1860 aged 40") == [:unchecked]
  expect outcomes("John B. Sm?th 1801 Mary D. 1860 aged 40") == [:unchecked]
  expect outcomes("b. 1801 buried April 31 d 1860") == [:flagged]
}

test "ye in a date counts as the" {
  expect sentence("born May ye 3 1691 died Feb ye 2 1748 aged 57").contains("makes 56 years, which")
  expect outcomes("born May ye 3 1691 died Feb ye 2 1748 aged 56") == [:adds_up]
  expect findings("died April ye 31st 1748")
    == [Finding { outcome: :flagged, text: "There was no 31 April 1748." }]
}

test "AGE OF, ÆT and AET introduce an age" {
  for words in ["at the age of", "Æt.", "aet."] {
    expect outcomes("born 1801 died 1860 {words} 40") == [:flagged]
    expect outcomes("born 1801 died 1860 {words} 59") == [:adds_up]
  }

  expect sentence("born 1801 died 1860 at the age of 59")
    == "Born 1801 and died 1860 fits “AGE OF 59”."
}

test "each way of introducing an age comes to the same as AGED" (
  lives: List<(CarvedDate, CarvedDate, u8, Wording)>,
  pick: u8,
) {
  amount = ["", " years", " mos 3 days", "?", " m?nths"][Int(pick) % 5]
  carved = lives.first_items(3)
    .map(
      ((birth, death, age, wording)) => wording.of(
        birth.wordings().1,
        death.wordings().1,
        "aged {age}{amount}",
      )
    )
    .join("")
  for (typed, quoted) in [
    ("at the age of", "AGE OF"), ("at age of", "AGE OF"), ("age of", "AGE OF"), ("Æt.", "ÆT"),
    ("aet.", "AET"),
  ] {
    expect findings(carved.replace("aged", typed))
      == findings(carved).map(it => Finding { ..it, text: it.text.replace("AGED", quoted) })
  }
}

test "an infant's age in mths or a wk isn't taken for years" {
  expect outcomes("born 3 May 1850 died 9 Nov 1850 aged 6 mths") == [:adds_up]
  expect sentence("born 3 May 1850 died 9 Nov 1850 aged 8 mths").contains("makes 6 months, which")
  expect outcomes("born 3 May 1850 died 10 May 1850 aged 1 wk") == [:adds_up]
}

type Amount = Int where 1 <= it <= 4

test "in every unit, a true age fits and a false one is flagged" (amount: Amount, is_spaced: Bool) {
  space = if is_spaced { " " } else { "" }
  for (units, died) in [
    ("years year yrs yr y", "1 Jan {1850 + amount}"),
    ("months month mths mth mos mo m", "1 {time.month_names[amount]} 1850"),
    ("weeks week wks wk", "{1 + 7 * amount} Jan 1850"),
    ("days day dys ds d", "{1 + amount} Jan 1850"),
  ] {
    for unit in units.words() {
      for hours in ["", " and 6 hours"] {
        life = "born 1 Jan 1850 died {died} aged"
        expect outcomes("{life} {amount}{space}{unit}{hours}") == [:adds_up]
        expect outcomes("{life} {amount + 3}{space}{unit}{hours}") == [:flagged]
      }
    }
  }
}
