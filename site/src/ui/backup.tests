import json
import test_tabs { BrowserTab, css, open_tab, wait }
import ../invented
import ../steps {
  ann_pardoe, b5_flag, backup_from, close, close_c1, closed_rows, hand_in, open_desk, open_record,
  plots_in, read_stone, rename, restore, take_card, transcriptions, warns_unsaved,
}

with test_tabs

fn downloaded(tab: BrowserTab) -> Text { tab.downloads()[0].text() }

test "the transcriptions have each stone's text, readers, flags and doubts" {
  tab = open_tab("/")
  open_desk(tab)
  tab.click("Download the transcriptions")
  expect downloaded(tab).contains("""
    Stone A3 (invented): Under the yew, by the lychgate
    Disputed, by Maud, Tomasz

        IN MEMORY OF
        ELIZA THACK[R/P]AY
        WIFE OF JO[SI]AH
        BORN 3 MAY 1791
        DIED 9 OCT 184[8/3]
        AGED 57 YEARS

    Look again:
    - In the reading by Tomasz: Born 3 May 1791 and died 9 October 1843 makes 52 years, which doesn't fit “AGED 57 YEARS”.
    - Line 2, word 2, letter 6: readers differ. THACKRAY (Maud) · THACKPAY (Tomasz)
    - Line 3, word 3, letters 3–4: only one reader made it out. JOSIAH (Maud) · JO??AH (Tomasz)
    - Line 5, word 4, letter 4: readers differ. 1848 (Maud) · 1843 (Tomasz)


    Stone A7 (invented): Against the north wall
    Unread
    """)
}

test "the transcriptions have a closed flag in full, and are as they were once it's reopened" {
  tab = open_tab("/")
  open_record(tab, "B5")
  at_first = transcriptions(tab)
  tab.click("Open B5")
  close(tab, b5_flag, note: "So carved.")
  expect at_first.contains("Look again:\n- {b5_flag}\n")
  expect transcriptions(tab) == at_first.replace(
    "Look again:\n- {b5_flag}\n",
    "Closed by the keeper:\n- {b5_flag}\n  Closed on 1 March 2027: So carved.\n",
  )

  tab.click("Open B5")
  tab.click("Reopen {b5_flag}")
  expect transcriptions(tab) == at_first
}

test "the transcriptions part open places from closed, and leave out what no longer applies" {
  tab = open_tab("/")
  open_record(tab, "D2")
  close(tab, "Line 1, word 1, letter 4")
  expect transcriptions(tab).ends_with("""
        ANN[E/-] PARDOE
        1799 1862 AGED 63
        ALSO HER SISTER
        [L/H]ESTER
        1803 1880 AGED 76

    Look again:
    - Line 4, word 1, letter 1: readers differ. LESTER (Idris) · HESTER (Priya)

    Closed by the keeper:
    - Line 1, word 1, letter 4: readers differ. ANNE (Idris) · ANN (Priya)
      Closed on 1 March 2027.

    """)

  tab.click("Open D2")
  close(tab, "Line 4, word 1, letter 1")
  tab.click("Lock the desk")
  read_stone(tab, "D2", "Ada", ann_pardoe)
  open_record(tab, "D2")
  expect transcriptions(tab).ends_with("    HESTER\n    1803 1880 AGED 76\n")
}

test "a backup carries the readings to another laptop" {
  (old_laptop, new_laptop) = (open_tab("/"), open_tab("/", browser: "new"))
  read_stone(old_laptop, "A7", "Ada", "Samuel")
  open_desk(old_laptop)
  old_laptop.click("Save a backup")

  open_desk(new_laptop)
  restore(new_laptop, downloaded(old_laptop))
  new_laptop.click("Cancel")
  expect new_laptop.has_text(css(".summary"), "from 14 readings")
  restore(new_laptop, downloaded(old_laptop))
  new_laptop.click("Replace it")
  new_laptop.reload()
  expect plots_in(new_laptop, "read_once") == ["A7", "B2", "C8"]
}

test "a backup brings closures back with their dates, and an older one has none" {
  tab = open_tab("/")
  close_c1(tab)
  rows = closed_rows(tab)
  tab.click("Back to the desk")
  tab.click("Save a backup")
  backup = downloaded(tab)
  tab.close()
  wait(48h)

  later = open_tab("/")
  open_record(later, "C1")
  for place in ["Line 3, word 2", "Line 5, word 3, letter 2"] { later.click("Reopen {place}") }
  later.click("Back to the desk")
  restore(later, backup)
  later.click("Replace it")
  expect later.has_text(css(".summary"), "1 closed with gaps")
  later.reload()
  expect plots_in(later, "closed_with_gaps") == ["C1"]
  open_record(later, "C1")
  expect rows.size == 2 and closed_rows(later) == rows

  older = json.encode(invented.first_board()).replace(`,"closures":[]`, "")
  expect not older.contains("closures")
  later.click("Back to the desk")
  restore(later, older)
  later.click("Replace it")
  expect later.is_visible("Show all 10")
  later.click("Open C1")
  expect not later.is_visible("Closed by the keeper")
}

test "a backup has the names as they were, and the question says that later changes go" {
  tab = open_tab("/")
  open_desk(tab)
  tab.click("Save a backup")
  tab.click("Open A3")
  rename(tab, "Maud", "Maud Ellery")
  rename(tab, "Tomasz", "Adam")
  tab.click("Back to the desk")
  tab.click("Save a backup")
  backups = tab.downloads().map(file => file.text())

  for i, names in ["Maud, Tomasz", "Maud Ellery, Adam"] {
    restore(tab, backups[i])
    expect tab.is_visible(
      "Any readings, closures and changes of name that were made since the backup will be lost."
    )
    tab.click("Replace it")
    tab.click("Open A3")
    download = transcriptions(tab)
    expect download.contains("lychgate\nDisputed, by {names}\n") and download.contains("184[8/3]")
  }
}

test "a file that isn't a backup changes nothing" {
  tab = open_tab("/")
  open_desk(tab)
  restore(tab, "\{}")
  expect tab.is_visible("That file isn't a backup of this board, so nothing has changed.")
  expect tab.has_text(css(".summary"), "from 14 readings")
}

test "a saved board that can't be read is reported" {
  tab = open_tab("/")
  tab.store(:unsent, "board", "damaged")
  tab.reload()
  expect tab.has_text(css(".alert"), "The saved board couldn't be read")
}

fn is_warning(tab: BrowserTab) -> Bool { tab.screen().contains("The saved board couldn't be read") }

test "the warning outlasts a hand-in and a reload, until the keeper dismisses it" {
  tab = open_tab("/")
  tab.store(:unsent, "board", "damaged")
  read_stone(tab, "A7", "Ada", "Samuel")
  tab.reload()
  expect is_warning(tab) and not tab.is_visible("Dismiss this warning")

  open_desk(tab)
  tab.click("Dismiss this warning")
  expect not is_warning(tab)
  tab.reload()
  expect not is_warning(tab) and plots_in(tab, "read_once") == ["A7", "B2", "C8"]
  expect tab.stored(:unsent, "board.unread") == "damaged"

  tab.store(:unsent, "board", "damaged")
  tab.reload()
  expect is_warning(tab)
}

test "a warning that's dismissed before any save stays gone, and the damaged text is kept" {
  tab = open_tab("/")
  tab.store(:unsent, "board", "damaged")
  open_desk(tab)
  tab.click("Dismiss this warning")
  tab.reload()
  expect not is_warning(tab) and tab.stored(:unsent, "board.unread") == "damaged"
}

type Step =
  | damage
  | reload
  | hand_in
  | add_stone
  | set_aside
  | rename
  | close_or_reopen
  | remove_stone
  | bad_restore
  | canceled_restore
  | restore
  | dismiss

// Each of these begins and ends at the board. `number` makes a new name or plot.
fn Step.carry_out(self, tab: BrowserTab, number: Int) {
  match self {
    :damage => tab.store(:unsent, "board", "damaged")
    :reload => tab.reload()
    :hand_in => read_stone(tab, "A7", "Reader {number}", "Samuel")
    else => {
      open_desk(tab)
      @carry_out_at_desk(tab, number)
      tab.click("Lock the desk")
    }
  }
}

fn Step.carry_out_at_desk(self, tab: BrowserTab, number: Int) {
  match self {
    :add_stone => {
      tab.click("Add a stone")
      tab.type("Plot", "E{number}")
      tab.click("Save")
    }
    :set_aside => {
      tab.click("Open B5")
      tab.click("Count the reading by Maud")
    }
    :rename => {
      tab.click("Open B5")
      rename(tab, tab.texts(css(".readings strong"))[0], "Maud {number}")
    }
    :close_or_reopen => {
      tab.click("Open C1")
      place = "Line 3, word 2"
      if tab.is_visible("Close {place}") { close(tab, place) } else { tab.click("Reopen {place}") }
    }
    :remove_stone => if tab.is_visible("Open C4") {
      for target in ["Open C4", "Remove", "Remove it"] { tab.click(target) }
    }
    :bad_restore => restore(tab, "\{}")
    :canceled_restore | :restore => {
      restore(tab, json.encode(invented.first_board()))
      tab.click(if self == :restore { "Replace it" } else { "Cancel" })
    }
    else => if is_warning(tab) { tab.click("Dismiss this warning") }
  }
}

// Every step comes first, while the damaged text is still there, and every step comes after a save.
test "each tab warns from any damage until a restore or a dismissal, whatever else is done" {
  set_time_limit(5m)
  step = Step.all[each(0..Step.all.size)]
  steps: [Step] = [:damage, step, :hand_in, step, :reload, :dismiss, :reload, step, :damage]
  (tab, other) = (open_tab("/"), open_tab("/"))
  var is_due = false
  for number, next in steps {
    next.carry_out(tab, number)
    if next is :damage | :restore | :dismiss { is_due = next == :damage }
    for each_tab in [tab, other] {
      expect is_warning(each_tab) == is_due and not each_tab.is_visible("Dismiss this warning")
    }
  }
}

// Compares what the tab has with what a reload would bring back.
fn has_unsaved_work(tab: BrowserTab) -> Bool {
  open_desk(tab)
  board = backup_from(tab)
  tab.click("Lock the desk")
  tab.stored(:unsent, "board") != board or tab.stored(:local, "lock") is none
}

test "a tab warns of unsaved work just while it has some, whatever the change was" {
  set_time_limit(5m)
  step = Step.all[each(Int(Step.hand_in)..Step.all.size)]
  tab = open_tab("/")
  open_desk(tab)
  tab.click("Lock the desk")
  Step.hand_in.carry_out(tab, 0)
  for number, (is_full, next) in [(true, step), (true, Step.hand_in), (false, step)] {
    tab.set_storage_full(is_full)
    next.carry_out(tab, number + 1)
    if tab.is_visible("Dismiss") { tab.click("Dismiss") }
    expect warns_unsaved(tab) == has_unsaved_work(tab)
  }
}

test "a passphrase that couldn't be saved is warned of, and saved with the next change" {
  tab = open_tab("/")
  tab.set_storage_full(true)
  open_desk(tab)
  expect warns_unsaved(tab)
  tab.click("Lock the desk")
  tab.set_storage_full(false)
  each(Step.hand_in, Step.restore).carry_out(tab, 1)
  expect not warns_unsaved(tab) and not has_unsaved_work(tab)
}

test "dismissing the warning of damage doesn't keep unsaved work from ever being saved" {
  tab = open_tab("/")
  tab.store(:unsent, "board", "damaged")
  tab.set_storage_full(true)
  read_stone(tab, "A7", "Ada", "Samuel")
  expect warns_unsaved(tab) and is_warning(tab)
  tab.set_storage_full(false)
  Step.dismiss.carry_out(tab, 1)
  expect not warns_unsaved(tab) and not is_warning(tab) and not has_unsaved_work(tab)
  expect tab.stored(:unsent, "board.unread") == "damaged"
}

test "a tab goes on warning of its unsaved work when another tab saves" {
  (tab, other) = (open_tab("/"), open_tab("/"))
  open_desk(tab)
  tab.click("Lock the desk")
  tab.set_storage_full(true)
  read_stone(tab, "A7", "Ada", "Samuel")
  tab.set_storage_full(false)
  read_stone(other, "C4", "Ben", "Phoebe")
  read_stone(tab, "C8", "Cy", "Jabez")
  expect warns_unsaved(tab) and plots_in(tab, "read_once") == ["A7", "B2"]
  expect not warns_unsaved(other) and not has_unsaved_work(other)
}

test "the warning stays if the restored backup couldn't be saved" {
  tab = open_tab("/")
  tab.store(:unsent, "board", "damaged")
  read_stone(tab, "A7", "Ada", "Samuel")
  open_desk(tab)
  tab.set_storage_full(true)
  restore(tab, json.encode(invented.first_board()))
  tab.click("Replace it")
  tab.reload()
  expect is_warning(tab)
}

test "a visitor is told if their reading couldn't be saved" {
  tab = open_tab("/")
  take_card(tab, "A7")
  tab.set_storage_full(true)
  hand_in(tab, "Ada", "Samuel")
  expect warns_unsaved(tab)
}
