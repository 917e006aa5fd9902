// Readers who take a stone's lines in different orders.
import ./helpers { outcome, readings }
import ./study

const down = "John Lee\ndied 1860\nMary Lee\ndied 1870"
const across = "John Lee Mary Lee\ndied 1860 died 1870"

test "a line isn't agreed twice because some read down the columns and some across" {
  expect outcome([down, down, across, across])
    == "Disputed: JOHN LEE MARY LEE\nDIED 1860\n[MARY] [LEE]\nDIED 1870"
}

test "a line isn't agreed twice because its readers have it in different places" {
  (first, second) = ("Ann Lee\ndied 1860\naged 59", "Ann Lee\naged 59\ndied 1860")
  texts: [Str] = [first, first, second, second]
  expect outcome(texts) == "Disputed: ANN LEE\nAGED 59\nDIED 1860\n[AGED] [59]"

  var all = readings(texts)
  for edit reading in all[2..] { reading.is_set_aside = true }
  expect study.of(all).stage == :agreed
}

test "a line that someone saw twice is agreed twice" {
  both = "John Lee\naged 59\nMary Lee\naged 59"
  agreed = "Agreed: {both.upper_ascii()}"
  expect outcome([both, both]) == agreed

  (john, mary) = ("John Lee\naged 59\nMary Lee", "John Lee\nMary Lee\naged 59")
  for seen in [both, "John Lee\naged 59\nMary Lee\n???? ??"] {
    expect outcome([john, john, mary, mary, seen]) == agreed
  }
}

test "readers of different parts still agree lines that share a word" {
  (top, foot) = ("John Lee\ndied 1860\nalso Mary\nhis wife", "also Mary\nhis wife\ndied 1870")
  expect outcome([top, top, foot, foot])
    == "Agreed: JOHN LEE\nDIED 1860\nALSO MARY\nHIS WIFE\nDIED 1870"
}
