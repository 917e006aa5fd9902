import test_tabs { BrowserTab, css, open_tab }
import ../steps { open_desk }

with test_tabs

fn column(tab: BrowserTab, number: Int) -> Text {
  tab.texts(css(".register tbody td:nth-child({number})")).join(",")
}

test "the first passphrase has to be typed twice, and then only that one opens the desk" {
  tab = open_tab("/")
  tab.click("Keeper's desk")
  tab.type("Passphrase", "yew")
  tab.click("Open the desk")
  expect tab.is_visible("Use at least 4 characters.")
  tab.type("Passphrase", "lychgate")
  tab.click("Open the desk")
  expect tab.is_visible("The two passphrases aren't the same.")
  tab.click("Cancel")
  open_desk(tab)
  expect tab.is_visible("All stones")

  tab.reload()
  tab.click("Keeper's desk")
  tab.type("Passphrase", "a guess")
  tab.click("Open the desk")
  expect tab.is_visible("That isn't the keeper's passphrase.") and not tab.is_visible("All stones")
}

test "the register has each stone's figures" {
  tab = open_tab("/")
  open_desk(tab)
  expect tab.texts(css(".summary")) == ["2 of 9 stones agreed, from 14 readings"]
  expect column(tab, 1) == "A3,A7,B2,B5,B9,C1,C4,C8,D2"
  expect column(tab, 3)
    == "Disputed,Unread,Read once,Agreed,Agreed,Disputed,Unread,Read once,Disputed"
  expect column(tab, 4) == "2,0,1,2,3,3,0,1,2"
  expect column(tab, 5) == "94%,0%,0%,100%,100%,96%,0%,0%,96%"
  expect column(tab, 6) == "1,,,1,,,,1,"
}
