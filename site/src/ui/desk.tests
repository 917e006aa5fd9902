import test_tabs { BrowserTab, css, open_tab, wait }
import ../steps { open_desk, read_a7, read_stone }

with test_tabs

fn column(tab: BrowserTab, number: Int) -> Text {
  tab.texts(css(".register tbody td:nth-child({number})")).join(",")
}

test "the first passphrase has to be typed twice, and then only that one opens the desk" {
  tab = open_tab("/")
  tab.click("Keeper's desk")
  tab.type("Passphrase", "yew")
  tab.click("Open the desk")
  expect tab.is_visible("Use at least 4 characters.")
  tab.type("Passphrase", "lychgate")
  tab.click("Open the desk")
  expect tab.is_visible("The two passphrases aren't the same.")
  tab.click("Cancel")
  open_desk(tab)
  expect tab.is_visible("All stones")

  tab.reload()
  tab.click("Keeper's desk")
  tab.type("Passphrase", "a guess")
  tab.click("Open the desk")
  expect tab.is_visible("That isn't the keeper's passphrase.") and not tab.is_visible("All stones")
}

test "the register has each stone's figures" {
  tab = open_tab("/")
  open_desk(tab)
  expect tab.texts(css(".summary")) == ["2 of 9 stones agreed, from 14 readings"]
  expect column(tab, 1) == "A3,A7,B2,B5,B9,C1,C4,C8,D2"
  expect column(tab, 4)
    == "Disputed,Unread,Read once,Agreed,Agreed,Disputed,Unread,Read once,Disputed"
  expect column(tab, 5) == "2,0,1,2,3,3,0,1,2"
  expect column(tab, 6) == "94%,0%,0%,100%,100%,96%,0%,0%,96%"
  expect column(tab, 7) == "1,,,1,,,,1,"
}

test "the register can be searched by what's on the stones" {
  tab = open_tab("/")
  open_desk(tab)
  tab.type("Search the stones", "pardoe")
  wait(1s)
  expect column(tab, 3)
    == "ANN[E/-] PARDOE / 1799 1862 AGED 63 / ALSO HER SISTER / [L/H]ESTER / 1803 1880 AGED 76"
}

test "the short list has the flags, then the disputes, and the lost words last" {
  tab = open_tab("/")
  open_desk(tab)
  expect tab.count(css(".errand")) == 6
  tab.click("Show all 10")
  expect tab.texts(css(".errand .plot")).join(",") == "B5,A3,C8,A3,A3,C1,D2,D2,A3,C1"
  expect tab.texts(css(".errand strong"))[2..] == [
    "Dates don't add up",
    "Line 2, word 2, letter 6: readers differ",
    "Line 5, word 4, letter 4: readers differ",
    "Line 5, word 3, letter 2: readers differ",
    "Line 1, word 1, letter 4: readers differ",
    "Line 4, word 1, letter 1: readers differ",
    "Line 3, word 3, letters 3–4: only one reader made it out",
    "Line 3, word 2: probably lost",
  ]
  expect tab.texts(css(".errand .detail"))[2..4] == [
    "In the reading by Tomasz: There was no 30 February 1839.",
    "THACKRAY (Maud) · THACKPAY (Tomasz)",
  ]
}

test "a copy that nobody saw is listed after the disputes, and before one reader's letters" {
  tab = open_tab("/")
  read_a7(tab, ["Wil?iam", "Wil?iam", "Wi?liam", "Wi?liam"])
  read_stone(tab, "C4", "Ada", "Phoebe Marsh")
  read_stone(tab, "C4", "Ben", "Phoebe")
  open_desk(tab)
  tab.click("Show all 12")
  expect tab.texts(css(".errand .plot")).join(",") == "B5,A3,C8,A3,A3,C1,D2,D2,A7,A3,C4,C1"
  expect tab.texts(css(".errand strong"))[7..10] == [
    "Line 4, word 1, letter 1: readers differ",
    "Line 1, word 1, letter 4: no one reader saw all the copies",
    "Line 3, word 3, letters 3–4: only one reader made it out",
  ]
}

test "the passphrase is kept by itself, where the README says to reset it" {
  tab = open_tab("/")
  expect tab.stored(:local, "lock") is none
  open_desk(tab)
  expect tab.stored(:local, "lock") is some(text)
    and text.contains("digest")
    and not text.contains("stones")
}
