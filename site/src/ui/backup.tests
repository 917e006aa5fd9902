import json
import test_tabs { css, open_tab, wait }
import ../invented
import ../steps {
  backup_from, close_c1, closed_rows, open_desk, open_record, plots_in, read_stone, rename, restore,
  transcriptions,
}

with test_tabs

test "a backup carries the readings to another laptop" {
  (old_laptop, new_laptop) = (open_tab("/"), open_tab("/", browser: "new"))
  read_stone(old_laptop, "A7", "Ada", "Samuel")
  open_desk(old_laptop)
  backup = backup_from(old_laptop)

  open_desk(new_laptop)
  restore(new_laptop, backup)
  new_laptop.click("Cancel")
  expect new_laptop.has_text(css(".summary"), "from 14 readings")
  restore(new_laptop, backup)
  new_laptop.click("Replace it")
  new_laptop.reload()
  expect plots_in(new_laptop, "read_once") == ["A7", "B2", "C8"]
}

test "a backup brings closures back with their dates, and an older one has none" {
  tab = open_tab("/")
  close_c1(tab)
  rows = closed_rows(tab)
  backup = backup_from(tab)
  tab.close()
  wait(48h)

  later = open_tab("/")
  open_record(later, "C1")
  for place in ["Line 3, word 2", "Line 5, word 3, letter 2"] { later.click("Reopen {place}") }
  later.click("Back to the desk")
  restore(later, backup)
  later.click("Replace it")
  expect later.has_text(css(".summary"), "1 closed with gaps")
  later.reload()
  expect plots_in(later, "closed_with_gaps") == ["C1"]
  open_record(later, "C1")
  expect rows.size == 2 and closed_rows(later) == rows

  older = json.encode(invented.first_board()).replace(`,"closures":[]`, "")
  expect not older.contains("closures")
  later.click("Back to the desk")
  restore(later, older)
  later.click("Replace it")
  expect later.is_visible("Show all 10")
  later.click("Open C1")
  expect not later.is_visible("Closed by the keeper")
}

test "a backup has the names as they were, and the question says that later changes go" {
  tab = open_tab("/")
  open_desk(tab)
  at_first = backup_from(tab)
  tab.click("Open A3")
  rename(tab, "Maud", "Maud Ellery")
  rename(tab, "Tomasz", "Adam")
  backups = [at_first, backup_from(tab)]

  for i, names in ["Maud, Tomasz", "Maud Ellery, Adam"] {
    restore(tab, backups[i])
    expect tab.is_visible(
      "Any readings, closures and changes of name that were made since the backup will be lost."
    )
    tab.click("Replace it")
    tab.click("Open A3")
    download = transcriptions(tab)
    expect download.contains("lychgate\nDisputed, by {names}\n") and download.contains("184[8/3]")
  }
}

test "a file that isn't a backup changes nothing" {
  tab = open_tab("/")
  open_desk(tab)
  restore(tab, "\{}")
  expect tab.is_visible("That file isn't a backup of this board, so nothing has changed.")
  expect tab.has_text(css(".summary"), "from 14 readings")
}
