import test_tabs { BrowserTab, css, open_blank_tab, open_tab, role, wait }
import ../steps { ann_pardoe, b5_flag, close, closed_rows, open_record, plots_in, read_stone }

with test_tabs

const c8_flag = "In the reading by Tomasz: There was no 30 February 1839."

// Goes back to the desk, and gives the plot of each thing on its list.
fn look_again(tab: BrowserTab, count: Int) -> Text {
  tab.click("Back to the desk")
  tab.click("Show all {count}")
  tab.texts(css(".errand .plot")).join(",")
}

test "a closed flag leaves Look again, but not the date checks, until it's reopened" {
  tab = open_tab("/")
  open_record(tab, "B5")
  close(tab, b5_flag, note: "So carved.")
  expect closed_rows(tab) == ["Dates don't add up | {b5_flag} | Closed on 1 March 2027: So carved."]
  expect not tab.is_visible("Look again") and tab.is_visible("Agreed · Beside the water butt")
  expect tab.texts(css(".lines p"))[4] == "AGED 61 YEARS"
  expect tab.texts(css(".dates .flagged")) == [b5_flag]
  expect look_again(tab, 9) == "A3,C8,A3,A3,C1,D2,D2,A3,C1"
  expect tab.texts(css(".register tbody td:nth-child(7)")).join(",") == "1,,,1,,,,1,"

  tab.click("Open B5")
  tab.click("Reopen {b5_flag}")
  expect tab.is_visible("Look again") and not tab.is_visible("Closed by the keeper")
  expect look_again(tab, 10) == "B5,A3,C8,A3,A3,C1,D2,D2,A3,C1"
}

test "closures that match nothing stay on the record, until the keeper deletes them" {
  tab = open_tab("/")
  open_record(tab, "D2")
  close(tab, "Line 1, word 1, letter 4", note: "Chipped.")
  close(tab, "Line 4, word 1, letter 1")
  tab.click("Lock the desk")
  read_stone(tab, "D2", "Ada", ann_pardoe)
  expect plots_in(tab, "agreed") == ["B5", "B9", "D2"]

  open_record(tab, "D2")
  rows: List<Text> = [
    "No longer applies | Line 1, word 1, letter 4 | ANN[E/-] | Closed on 1 March 2027: Chipped.",
    "No longer applies | Line 4, word 1, letter 1 | [L/H]ESTER | Closed on 1 March 2027.",
  ]
  expect closed_rows(tab) == rows
  tab.click("Delete Line 1, word 1, letter 4")
  expect closed_rows(tab) == rows[1..]
}

test "a flag that was closed in one reading is open once it's in the agreed letters" {
  tab = open_tab("/")
  open_record(tab, "C8")
  close(tab, c8_flag, note: "He may have misread 20.")
  expect tab.is_visible("Read once · Second from the sundial")
  tab.click("Lock the desk")
  read_stone(
    tab,
    "C8",
    "Ada",
    "Jabez Holloway\nbellringer\nborn 1768\ndied 30 Feb 1839\naged 70\nHe rang ... home",
  )

  open_record(tab, "C8")
  expect closed_rows(tab) == [
    "No longer applies | Dates don't add up | {c8_flag} | Closed on 1 March 2027: He may have misread 20.",
  ]
  tab.click("Back to the desk")
  expect tab.texts(css(".errand .detail"))[1]
    == "In the agreed letters: There was no 30 February 1839."
}

test "a closure stays on a stone whose readings are all set aside, and applies again after" {
  tab = open_tab("/")
  open_record(tab, "C8")
  close(tab, c8_flag)
  row = "Dates don't add up | {c8_flag} | Closed on 1 March 2027."
  tab.click("Count the reading by Tomasz")
  expect closed_rows(tab) == ["No longer applies | {row}"]
  tab.click("Count the reading by Tomasz")
  expect closed_rows(tab) == [row]
}

test "a note that's too long is refused with the reason, and can be shortened" {
  tab = open_tab("/")
  open_record(tab, "B5")
  close(tab, b5_flag, note: "é".repeat(201))
  expect tab.texts(role(:alert)).has("That note is too long. Keep it to 200 characters.")
  expect closed_rows(tab) == [] and tab.value("Note (optional)") == "é".repeat(201)
  tab.type("Note (optional)", "é".repeat(200))
  tab.click("Close it")
  expect tab.texts(css(".remark")) == ["Closed on 1 March 2027: {"é".repeat(200)}"]
}

test "a closure has the date where the laptop is, on the day that it was made" {
  tab = open_blank_tab()
  tab.set_time_zone("Pacific/Honolulu")
  tab.visit("/")
  open_record(tab, "D2")
  close(tab, "Line 1, word 1, letter 4")
  wait(1h)
  open_record(tab, "D2")
  close(tab, "Line 4, word 1, letter 1")
  expect tab.texts(css(".remark")) == ["Closed on 28 February 2027.", "Closed on 1 March 2027."]
}

test "a place that another tab changes or closes while the note is typed isn't closed over it" {
  (keeper, other) = (open_tab("/"), open_tab("/"))
  open_record(keeper, "C1")
  keeper.click("Close Line 3, word 2")
  read_stone(other, "C1", "Ben", "Here lies\nTobias Wren\nof Ely\ndied 4 June 1779")
  keeper.click("Close it")
  expect keeper.is_visible("This has changed since you chose it, so it hasn't been closed.")
  expect closed_rows(keeper) == []
  keeper.click("Cancel")

  keeper.click("Close Line 3, word 2")
  open_record(other, "C1")
  close(other, "Line 3, word 2", note: "First.")
  keeper.click("Close it")
  expect keeper.is_visible("This has been closed already.")
  expect keeper.texts(css(".remark")) == ["Closed on 1 March 2027: First."]
}
