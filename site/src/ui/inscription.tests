import test_tabs { css, open_tab }
import ../steps { open_record, read_a7 }

with test_tabs

// All that a record has under "Dates", once two people have typed this.
fn dates_for(typed: Str) -> List<Text> {
  tab = open_tab("/", browser: typed)
  read_a7(tab, [typed, typed])
  open_record(tab, "A7")
  tab.texts(css(".dates li"))
}

test "a wife's age is taken for her husband's, unless ALSO keeps them apart" {
  typed = "John Lee\n1801-1860\nMary his wife\ndied aged 65"
  expect dates_for(typed) == [
    "In the agreed letters: Born 1801 and died 1860 makes 58 years to 59 years, which doesn't fit “AGED 65”.",
  ]
  expect dates_for(typed.replace("Mary", "also Mary")) == [
    "Born 1801 and died 1860, with no age to check.",
    "“AGED 65” can't be checked without both dates.",
  ]
}

test "an age after a late birth, or after \"buried here\", is shown as not checked" {
  expect dates_for("John Lee\ndied 3 May 1860\nborn 1 Jan 1801\naged 40")
    == ["“AGED 40” can't be checked without both dates."]
  expect dates_for("born 1801\ndied 3 May 1860\nburied here 6 May 1860\naged 40") == [
    "Born 1801 and died 3 May 1860, with no age to check.",
    "“AGED 40” can't be checked without both dates.",
  ]
}
