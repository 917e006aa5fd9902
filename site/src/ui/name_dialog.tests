import test_tabs { BrowserTab, css, open_tab }
import ../steps {
  backup_from, close, close_c1, closed_rows, hand_in, open_desk, open_record, plots_in, read_stone,
  rename, restore, take_card, transcriptions,
}

with test_tabs

fn readers(tab: BrowserTab) -> List<Text> { tab.texts(css(".readings strong")) }

fn go_to(tab: BrowserTab, plot: Str) {
  tab.click("Back to the desk")
  tab.click("Open {plot}")
}

test "a new name takes the old one's place everywhere, and nothing else changes" {
  tab = open_tab("/")
  open_record(tab, "B5")
  at_first = transcriptions(tab)
  tab.click("Open B5")
  rename(tab, "Maud", " Maud Ellery ")
  expect tab.is_visible("3 readings were changed.") and tab.count(css("form")) == 0
  expect readers(tab) == ["Maud Ellery", "Idris"] and tab.is_focused("Change the name Maud Ellery")
  expect tab.texts(css(`table[aria-label="Line 1"] tbody th`)) == ["Idris", "Maud Ellery"]

  download = transcriptions(tab)
  expect download == at_first.replace("Maud", "Maud Ellery")
  expect download.contains("butt\nAgreed, by Maud Ellery, Idris\n")
  expect tab.is_visible("Show all 10")
  expect tab.is_visible("THACKRAY (Maud Ellery) · THACKPAY (Tomasz)")
}

test "a misspelled name can become one that the board knows" {
  tab = open_tab("/")
  read_stone(tab, "A7", "Mawd", "Here lyes")
  read_stone(tab, "C4", "mawd.", "Phoebe")
  open_record(tab, "C4")
  tab.click("Count the reading by mawd.")
  go_to(tab, "A7")
  rename(tab, "Mawd", "Maud")
  expect tab.is_visible("2 readings were changed.") and readers(tab) == ["Maud"]
  go_to(tab, "C4")
  expect readers(tab) == ["Maud"] and not tab.is_checked("Count the reading by Maud")

  tab.click("Lock the desk")
  take_card(tab, "A7")
  tab.type("Your name", "maud")
  expect tab.has_text(css(".problem"), "Someone of that name has read this stone")
}

test "a closed flag takes the new name and stays closed, with its note as it was written" {
  tab = open_tab("/")
  open_record(tab, "C8")
  close(tab, "In the reading by Tomasz: There was no 30 February 1839.", note: "Ask Tomasz.")
  rename(tab, "Tomasz", "Tom Nowak")
  expect closed_rows(tab) == [
    "Dates don't add up | In the reading by Tom Nowak: There was no 30 February 1839. | Closed on 1 March 2027: Ask Tomasz.",
  ]
  go_to(tab, "A3")
  expect tab.has_text(css(".doubts .flagged"), "In the reading by Tom Nowak: Born 3 May 1791")
  tab.click("Back to the desk")
  expect tab.is_visible("Show all 9")
}

test "a stone stays closed with gaps when a new name would have sorted last, and after a reload" {
  tab = open_tab("/")
  close_c1(tab)
  rows = closed_rows(tab).map(row => row.replace("Idris", "Wyn"))
  rename(tab, "Idris", "Wyn")
  expect tab.is_visible("4 readings were changed.")
  if each(false, true) {
    tab.reload()
    open_record(tab, "C1")
  }

  expect tab.is_visible("Closed with gaps · Leaning, at the top of the bank")
  expect closed_rows(tab) == rows and not tab.is_visible("No longer applies")
  expect transcriptions(tab).contains("IN THE 4[8/3]TH YEAR")
}

test "a name that can't be used is refused with the reason, and nothing changes" {
  (name, reason) = each(
    ("?!", "A name needs a letter or a figure."),
    (
      "Abcdefghijklmnopqrstuvwxyzabcdefghijklmno",
      "That name is too long. Keep it to 40 characters.",
    ),
    (
      "maud",
      "Both names have read stone C1, and nobody can read a stone twice. If they're two people, add a surname.",
    ),
  )
  tab = open_tab("/")
  open_record(tab, "B2")
  at_first = transcriptions(tab)
  tab.click("Open B2")
  rename(tab, "Priya", name)
  expect tab.texts(css(".problem")) == [reason] and tab.value("Name") == name
  tab.click("Cancel")
  expect transcriptions(tab) == at_first
}

test "the form starts afresh after a refusal, and Escape closes it" {
  tab = open_tab("/")
  open_record(tab, "B5")
  rename(tab, "Maud", "Idris")
  expect tab.has_text(css(".problem"), "Both names have read stone B5")
  tab.click("Cancel")
  tab.click("Change the name Maud")
  expect tab.value("Name") == "Maud" and tab.is_focused("Name") and tab.count(css(".problem")) == 0
  tab.press("escape")
  expect tab.count(css("dialog")) == 0
}

test "the same name in capitals is taken, and so is one of 40 letters" {
  tab = open_tab("/")
  open_record(tab, "B2")
  name = each("PRIYA".repeat(1), "é".repeat(40))
  rename(tab, "Priya", " {name}\u{a0}")
  expect tab.is_visible("4 readings were changed.") and readers(tab) == [name]
  expect not transcriptions(tab).contains("Priya")
}

test "what another tab does while the name is typed is taken into account" {
  (keeper, other) = (open_tab("/"), open_tab("/"))
  read_stone(keeper, "A7", "Mawd", "Here lyes")
  open_record(keeper, "A7")
  keeper.click("Change the name Mawd")
  keeper.type("Name", "Maud")
  read_stone(other, "A7", "Maud", "Here lies")
  keeper.click("Save")
  expect keeper.has_text(css(".problem"), "Both names have read stone A7")

  open_record(other, "A7")
  rename(other, "Mawd", "Maud Vane")
  expect other.is_visible("1 reading was changed.")
  keeper.click("Save")
  expect keeper.has_text(css(".problem"), "No reading has the old name any more")
  expect readers(keeper) == ["Maud Vane", "Maud"]
}

fn expect_ben_is_refused(tab: BrowserTab) {
  take_card(tab, "A7")
  for name in ["Ben", "ben.", "Ben Okri"] {
    hand_in(tab, name, "Samuel")
    expect not tab.screen().contains("1766")
    expect tab.has_text(css(".problem"), "Someone of that name has read this stone")
  }

  tab.click("Put the card back")
  tab.click("Put it back")
}

test "a stone refuses the name that one of its readings was handed in under" {
  set_time_limit(120s)
  tab = open_tab("/")
  read_stone(tab, "A7", "Ben", "Samuel Orme 1766")
  open_record(tab, "A7")
  rename(tab, "Ben", "Ben Okri")
  backup = backup_from(tab)
  tab.click("Lock the desk")
  expect_ben_is_refused(tab)
  tab.reload()
  expect_ben_is_refused(tab)

  other = open_tab("/", browser: "new")
  open_desk(other)
  restore(other, backup)
  for target in ["Replace it", "Lock the desk"] { other.click(target) }
  expect_ben_is_refused(other)
  expect plots_in(tab, "read_once").has("A7") and plots_in(other, "read_once").has("A7")

  open_record(tab, "A7")
  for target in ["Count the reading by Ben Okri", "Lock the desk"] { tab.click(target) }
  expect_ben_is_refused(tab)
  read_stone(tab, "C4", "Ben", "Phoebe")
  open_record(tab, "A7")
  rename(tab, "Ben Okri", "Ben")
  expect tab.is_visible("1 reading was changed.") and readers(tab) == ["Ben"]
}
