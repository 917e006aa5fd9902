// The warning that a change couldn't be saved.
import json
import test_tabs { BrowserTab, css, open_tab, wait }
import ../invented
import ../reading { Reader }
import ../steps {
  backup_from, hand_in, open_desk, open_record, plots_in, read_stone, restore, take_card,
  warns_of_damage, warns_unsaved,
}
import ./every_step { Step }

with test_tabs

fn tab_with_a_keeper() -> BrowserTab {
  tab = open_tab("/")
  open_desk(tab)
  tab.click("Lock the desk")
  tab
}

// Compares what the tab has with what a reload would bring back.
fn has_unsaved_work(tab: BrowserTab) -> Bool {
  open_desk(tab)
  board = backup_from(tab)
  tab.click("Lock the desk")
  tab.stored(:unsent, "board") != board or tab.stored(:local, "lock") is none
}

test "every screen warns of unsaved work, until it has all been saved" {
  tab = tab_with_a_keeper()
  tab.set_storage_full(true)
  take_card(tab, "A7")
  hand_in(tab, "Ada", "Samuel Orme")
  always(
    () => warns_unsaved(tab) and not tab.is_visible("Dismiss"),
    () => {
      tab.click("Finish and hand over")
      read_stone(tab, "C4", "Ben", "Phoebe Marsh")
      open_desk(tab)
      backup = backup_from(tab)
      expect backup.contains("Samuel Orme") and backup.contains("Phoebe Marsh")
      tab.click("Open B5")
      tab.click("Lock the desk")
    },
  )

  tab.set_storage_full(false)
  read_stone(tab, "C8", "Cy", "Jabez")
  expect not warns_unsaved(tab)
  tab.reload()
  expect plots_in(tab, "read_once") == ["A7", "B2", "C4"] and plots_in(tab, "disputed").has("C8")
}

test "a restore that couldn't be saved is warned of, even once the desk has locked" {
  var other = invented.first_board()
  _ = other.submit(2, Reader { name: "Ada" }, "Samuel")
  tab = tab_with_a_keeper()
  tab.set_storage_full(true)
  open_desk(tab)
  expect not warns_unsaved(tab)
  restore(tab, json.encode(other))
  tab.click("Replace it")
  expect warns_unsaved(tab)
  wait(181s)
  expect tab.is_visible("Take the next card") and warns_unsaved(tab)
}

test "a passphrase that couldn't be saved is warned of, and saved with the next change" {
  tab = open_tab("/")
  tab.set_storage_full(true)
  open_desk(tab)
  expect warns_unsaved(tab)
  tab.click("Lock the desk")
  tab.set_storage_full(false)
  each(Step.hand_in, Step.restore).carry_out(tab, 1)
  expect not warns_unsaved(tab) and not has_unsaved_work(tab)
}

test "dismissing the warning of damage doesn't keep unsaved work from ever being saved" {
  tab = open_tab("/")
  tab.store(:unsent, "board", "damaged")
  tab.set_storage_full(true)
  read_stone(tab, "A7", "Ada", "Samuel")
  expect warns_unsaved(tab) and warns_of_damage(tab)
  tab.set_storage_full(false)
  Step.dismiss.carry_out(tab, 1)
  expect not warns_unsaved(tab) and not warns_of_damage(tab) and not has_unsaved_work(tab)
  expect tab.stored(:unsent, "board.unread") == "damaged"
}

test "a tab goes on warning of its unsaved work when another tab saves" {
  (tab, other) = (open_tab("/"), open_tab("/"))
  open_desk(tab)
  tab.click("Lock the desk")
  tab.set_storage_full(true)
  read_stone(tab, "A7", "Ada", "Samuel")
  tab.set_storage_full(false)
  read_stone(other, "C4", "Ben", "Phoebe")
  read_stone(tab, "C8", "Cy", "Jabez")
  expect warns_unsaved(tab) and plots_in(tab, "read_once") == ["A7", "B2"]
  expect not warns_unsaved(other) and not has_unsaved_work(other)
}

test "a tab warns of unsaved work just while it has some, whatever the change was" {
  set_time_limit(5m)
  step = Step.all[each(Int(Step.hand_in)..Step.all.size)]
  tab = tab_with_a_keeper()
  Step.hand_in.carry_out(tab, 0)
  for number, (is_full, next) in [(true, step), (true, Step.hand_in), (false, step)] {
    tab.set_storage_full(is_full)
    next.carry_out(tab, number + 1)
    if tab.is_visible("Dismiss") { tab.click("Dismiss") }
    expect warns_unsaved(tab) == has_unsaved_work(tab)
  }
}

test "the warning is in sight at the foot of a long record, even on a phone" {
  tab = tab_with_a_keeper()
  tab.resize(390, 800)
  tab.set_storage_full(true)
  open_record(tab, "C1")
  tab.click("Count the reading by Priya")
  expect tab.bounding_box(css(".masthead")).y < -800.0
  expect tab.bounding_box(css(".unsaved")).y == 0.0 and not tab.overflows_horizontally(css("html"))
}
