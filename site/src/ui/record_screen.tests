import test_tabs { css, open_tab }
import ../steps { open_desk, open_record, plots_in, read_a7, read_stone, take_card, transcriptions }

with test_tabs

test "an errand leads to its stone's record, with the readings as they were typed" {
  tab = open_tab("/")
  open_desk(tab)
  tab.click(css(".errand .plot", text: "C1"))
  expect tab.texts(css(".lines p"))[1..5]
    == ["TOBIAS WREN", "OF …", "DIED 4 JUNE 1779", "IN THE 48/3TH YEAR"]
  expect tab.texts(css(".doubts span"))
    == ["… (Idris, Priya, Maud)", "48TH (Idris) · 43TH (Priya) · 4?TH (Maud)"]
  expect tab.texts(css(".readings strong")) == ["Idris", "Maud", "Priya"]
  expect tab.texts(css("blockquote"))[1].contains("Tobias ?ren")
}

test "an unread stone has a record too" {
  tab = open_tab("/")
  open_desk(tab)
  tab.click("Open A7")
  expect tab.is_visible("Not read yet")
  tab.click("Back to the desk")
  expect tab.is_visible("All stones")
}

test "a reading that's set aside stops counting, until it's brought back" {
  tab = open_tab("/")
  open_desk(tab)
  tab.click("Open B5")
  tab.click("Count the reading by Maud")
  expect tab.is_visible("Read once · Beside the water butt")
  expect tab.count(css(".lines .unconfirmed")) > 0
  tab.click("Count the reading by Maud")
  expect tab.is_visible("Agreed · Beside the water butt")
}

test "someone whose reading was set aside has seen the others, and can't read again" {
  tab = open_tab("/")
  open_desk(tab)
  tab.click("Open B2")
  tab.click("Count the reading by Priya")
  tab.click("Lock the desk")
  expect plots_in(tab, "unread") == ["A7", "B2", "C4"]
  take_card(tab, "B2")
  tab.type("Your name", "Priya")
  expect tab.has_text(css(".problem"), "Someone of that name has read this stone")
}

test "a reading that's set aside is left out of every count, and out of the download" {
  tab = open_tab("/")
  open_desk(tab)
  tab.click("Open A3")
  tab.click("Count the reading by Tomasz")
  tab.click("Back to the desk")
  expect tab.texts(css(".summary")) == ["2 of 9 stones agreed, from 13 readings"]
  expect tab.texts(css(".register tbody td:nth-child(5)"))[0] == "1"
  expect transcriptions(tab).contains("by the lychgate\nRead once, by Maud\n")
  tab.click("Lock the desk")
  expect tab.texts(css(".stage-read_once .progress"))[0] == "1 reader"
}

test "saved asterisks and underscores are illegible, and the keeper sees them as they were typed" {
  tab = open_tab("/")
  read_stone(tab, "A7", "Ada", "died 18**")
  read_stone(tab, "A7", "Ben", "died 18__")
  tab.reload()
  open_desk(tab)
  tab.click("Open A7")
  expect tab.is_visible("Disputed · Against the north wall")
  expect tab.texts(css(".lines .illegible")) == ["?", "?"]
  expect tab.texts(css("blockquote")) == ["died 18**", "died 18__"]
}

test "saved hyphens, hashes and unreadables are illegible too, and are kept as they were typed" {
  typed: [Str] = ["Ann [unreadable] Lee 18## 19--", "Ann Unreadable Lee 18## 19--"]
  tab = open_tab("/")
  read_stone(tab, "A7", "Ada", typed[0])
  read_stone(tab, "A7", "Ben", typed[1])
  tab.reload()
  open_desk(tab)
  tab.click("Open A7")
  expect tab.is_visible("Disputed · Against the north wall")
  expect tab.texts(css(".lines p")) == ["ANN … LEE 18?? 19…"]
  expect tab.texts(css("blockquote")) == typed.map(text => "{text}")
}

test "each place says why it's in doubt, when all three rules hold letters back on one stone" {
  tab = open_tab("/")
  read_a7(tab, [
    "Wil?iam Abbott\nborn 1801",
    "Wil?iam Abbot...\ndied 1860",
    "Wi?liam ...t\ndied 1860",
    "Wi?liam",
  ])
  expect plots_in(tab, "disputed").has("A7")
  open_record(tab, "A7")
  expect tab.texts(css(".doubts strong"))
    == ["Line 1, words 1–2: no one reader saw all the copies", "Line 2, words 1–2: readers differ"]
  expect transcriptions(tab)
    .contains("    WIL[L]IAM ABBOT[T]\n    [D/B][I/O][E/R][D/N] 18[6/0][0/1]\n")
}
