import test_tabs { css, open_tab }
import ../steps { close, eliza, hand_in, open_record, read_stone, rename, take_card }

with test_tabs

test "a reading that settles a stone shows the agreed text, and that its dates fit" {
  tab = open_tab("/")
  take_card(tab, "A3")
  hand_in(tab, "Ada", eliza)
  expect tab.texts(css(".news"))
    == ["Stone A3 moves from Disputed to Agreed. You helped to agree 4 letters."]
  expect tab.texts(css(".lines p")) == eliza.upper_ascii().lines().map(line => "{line}")
  expect tab.count(css(".lines mark")) == 0
  expect tab.texts(css(".dates li"))
    == ["Born 3 May 1791 and died 9 October 1848 fits “AGED 57 YEARS”."]
}

test "each kind of doubt is marked, and a reader's bad dates are flagged" {
  tab = open_tab("/")
  take_card(tab, "A3")
  hand_in(tab, "Ada", eliza.replace("Josiah", "Jos?ah").replace("1848", "184?"))
  expect tab.texts(css(".news")) == ["Stone A3 stays in Disputed. You helped to agree 2 letters."]
  expect tab.texts(css(".lines .unconfirmed")) == ["I"]
  expect tab.texts(css(".lines .disputed")) == ["8/3"]
  expect tab.texts(css(".dates .flagged")) == [
    "In the reading by Tomasz: Born 3 May 1791 and died 9 October 1843 makes 52 years, which doesn't fit “AGED 57 YEARS”.",
  ]
}

test "an age that everyone agrees on is flagged and left as it is" {
  tab = open_tab("/")
  take_card(tab, "B5")
  hand_in(tab, "Ada", "aged 60 years")
  expect tab.texts(css(".news")) == ["Stone B5 stays in Agreed."]
  expect tab.texts(css(".lines p"))[4] == "AGED 61 YEARS"
  expect tab.has_text(
    css(".flagged"),
    "In the agreed letters: Born 12 March 1810 and died 2 February 1871 makes 60 years",
  )
}

test "a reading can put a letter back in doubt" {
  tab = open_tab("/")
  take_card(tab, "B9")
  hand_in(tab, "Ada", "Little Neil")
  expect tab.has_text(
    css(".news"),
    "moves from Agreed to Disputed. You've put 1 letter back in doubt",
  )
}

test "reading another stone keeps the name, and passes over stones that they've read" {
  tab = open_tab("/")
  take_card(tab, "A7")
  hand_in(tab, "Tomasz", "Samuel")
  tab.click("Read another stone")
  expect tab.texts(css("h1")) == ["Stone D2"]
  expect tab.value("Your name") == "Tomasz" and tab.value("What you can see") == ""
  expect not tab.is_focused("Your name") and not tab.is_disabled("What you can see")
}

test "the grid shows who typed each letter, and which were outvoted" {
  tab = open_tab("/")
  take_card(tab, "D2")
  hand_in(tab, "Ada", "Ann P...e\n1799 1862 aged 63\nalso her sister\nBester\n1803 1880 aged 76")
  first = `table[aria-label="Line 1"]`
  expect tab.texts(css("{first} th")) == ["Line 1", "Idris", "Priya", "Ada"]
  expect tab.texts(css("{first} thead td")).join(",") == "A,N,N,,P,A,R,D,O,E"
  expect tab.texts(css("{first} .yours td")).join(",") == "A,N,N,–,P,…,,,,E"
  expect tab.count(css("{first} .yours .worn")) == 4
  expect tab.texts(css("td.outvoted")) == ["E"]
  expect tab.texts(css("td.doubtful")) == ["L", "H", "B"]
}

test "the next visitor is sent to an age that two people stopped short of" {
  tab = open_tab("/")
  read_stone(tab, "A7", "Ada", "Ann Lee\naged 57")
  read_stone(tab, "A7", "Ben", "Ann Lee\naged")
  read_stone(tab, "A7", "Cy", "Ann Lee\naged")
  take_card(tab, "A7")
  expect tab.texts(css(".places li")) == ["Line 2, word 2"]
  hand_in(tab, "Di", "Ann Lee\naged 57")
  expect tab.has_text(css(".news"), "moves from Disputed to Agreed")
  expect tab.texts(css(".lines p")) == ["ANN LEE", "AGED 57"]
}

test "an age in hours is shown as not checked" {
  typed = "born 3 May 1850\ndied 3 May 1850\naged 6 hours"
  tab = open_tab("/")
  read_stone(tab, "A7", "Ada", typed)
  take_card(tab, "A7")
  hand_in(tab, "Ben", typed)
  expect tab.count(css(".dates .flagged")) == 0
  expect tab.texts(css(".dates .unchecked")) == [
    "Born 3 May 1850 and died 3 May 1850. “AGED 6 HOURS” is not checked, as dates give no time of day.",
  ]
}

test "a letter that one visitor doubled is shown as outvoted" {
  tab = open_tab("/")
  read_stone(tab, "A7", "Ada", "In memory of\nJohn Abbot")
  read_stone(tab, "A7", "Ben", "John Abbot")
  take_card(tab, "A7")
  hand_in(tab, "Cy", "In memory of\nJohn Abbott")
  expect tab.has_text(css(".news"), "moves from Disputed to Agreed")
  expect tab.texts(css(".lines p")) == ["IN MEMORY OF", "JOHN ABBOT"]
  expect tab.texts(css(".yours .outvoted")) == ["T"]
}

test "the next visitor is sent to a double letter that only one person saw" {
  tab = open_tab("/")
  read_stone(tab, "A7", "Ada", "John Abbott")
  read_stone(tab, "A7", "Ben", "John Abbot...")
  read_stone(tab, "A7", "Cy", "John ...t")
  take_card(tab, "A7")
  expect tab.texts(css(".places li")) == ["Line 1, word 2, letter 6"]
  hand_in(tab, "Di", "John Abbott")
  expect tab.has_text(css(".news"), "moves from Disputed to Agreed")
  expect tab.texts(css(".lines p")) == ["JOHN ABBOTT"]
}

test "the next visitor is sent to a line that two readers had another in place of" {
  tab = open_tab("/")
  read_stone(tab, "A7", "Ada", "Ann Lee\nborn 1801")
  read_stone(tab, "A7", "Ben", "Ann Lee\ndied 1860")
  take_card(tab, "A7")
  hand_in(tab, "Cy", "Ann Lee\ndied 1860")
  expect tab.has_text(css(".news"), "stays in Disputed")
  expect tab.texts(css(".lines .disputed")) == ["D/B", "I/O", "E/R", "D/N", "6/0", "0/1"]
  tab.reload()
  take_card(tab, "A7")
  expect tab.texts(css(".places li")) == ["Line 2, words 1–2"]
  hand_in(tab, "Di", "Ann Lee\nborn 1801\ndied 1860")
  expect tab.has_text(css(".news"), "moves from Disputed to Agreed")
  expect tab.texts(css(".lines p")) == ["ANN LEE", "BORN 1801", "DIED 1860"]
}

test "a comparison follows its reader when another tab changes their name" {
  (visitor, keeper) = (open_tab("/"), open_tab("/"))
  take_card(visitor, "A3")
  hand_in(visitor, "Ada", eliza.replace("Josiah", "Jos?ah"))
  at_first = visitor.screen()
  name = each("ADA", "Wyn")
  open_record(keeper, "A3")
  rename(keeper, "Ada", name)
  expect visitor.screen() == at_first.replace("Ada", name)
  expect visitor.texts(css(".yours th"))[0] == name

  visitor.click("Read another stone")
  expect visitor.texts(css("h1")) == ["Stone D2"] and visitor.value("Your name") == name
}

test "on another stone, a changed name is a new reader's, whose comparison is their own" {
  tab = open_tab("/")
  read_stone(tab, "A7", "Maud Ellery", eliza)
  open_record(tab, "A3")
  rename(tab, "Maud", "Maud Ellery")
  tab.click("Lock the desk")
  take_card(tab, "A7")
  hand_in(tab, "Maud", eliza)
  expect tab.texts(css("h1")) == ["Thank you, Maud"]
  expect tab.texts(css(`table[aria-label="Line 1"] tbody th`)) == ["Maud", "Maud Ellery"]
  expect tab.texts(css(".yours th"))[0] == "Maud"
}

test "reading another stone passes over those that were read under a name that has since changed" {
  tab = open_tab("/")
  open_record(tab, "A3")
  rename(tab, "Tomasz", "Tom Nowak")
  tab.click("Lock the desk")
  take_card(tab, "A7")
  hand_in(tab, "Tomasz", "Samuel")
  tab.click("Read another stone")
  expect tab.texts(css("h1")) == ["Stone D2"]
}

test "the next visitor is sent to a line that nobody saw twice, until the keeper closes it" {
  tab = open_tab("/")
  for name in ["Ada", "Ben"] {
    read_stone(tab, "A7", name, "John Lee\ndied 1860\nMary Lee\ndied 1870")
  }

  for name in ["Cy", "Di"] {
    read_stone(tab, "A7", name, "John Lee Mary Lee\ndied 1860 died 1870")
  }

  take_card(tab, "A7")
  expect tab.texts(css(".places li")) == ["Line 3, words 1–2"]
  tab.click("Put the card back")
  open_record(tab, "A7")
  expect tab.is_visible("Line 3, words 1–2: no one reader saw all the copies")
  expect tab.is_visible("MARY LEE (Ada, Ben) · left out (Cy, Di)")
  close(tab, "Line 3, words 1–2")
  expect tab.is_visible("Closed with gaps · Against the north wall")
}
