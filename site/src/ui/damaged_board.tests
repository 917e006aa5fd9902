// The warning that the saved board couldn't be read.
import json
import test_tabs { css, open_tab }
import ../invented
import ../steps { open_desk, plots_in, read_stone, restore, warns_of_damage }
import ./every_step { Step }

with test_tabs

test "a saved board that can't be read is reported" {
  tab = open_tab("/")
  tab.store(:unsent, "board", "damaged")
  tab.reload()
  expect tab.has_text(css(".alert"), "The saved board couldn't be read")
}

test "the warning outlasts a hand-in and a reload, until the keeper dismisses it" {
  tab = open_tab("/")
  tab.store(:unsent, "board", "damaged")
  read_stone(tab, "A7", "Ada", "Samuel")
  tab.reload()
  expect warns_of_damage(tab) and not tab.is_visible("Dismiss this warning")

  open_desk(tab)
  tab.click("Dismiss this warning")
  expect not warns_of_damage(tab)
  tab.reload()
  expect not warns_of_damage(tab) and plots_in(tab, "read_once") == ["A7", "B2", "C8"]
  expect tab.stored(:unsent, "board.unread") == "damaged"

  tab.store(:unsent, "board", "damaged")
  tab.reload()
  expect warns_of_damage(tab)
}

test "a warning that's dismissed before any save stays gone, and the damaged text is kept" {
  tab = open_tab("/")
  tab.store(:unsent, "board", "damaged")
  open_desk(tab)
  tab.click("Dismiss this warning")
  tab.reload()
  expect not warns_of_damage(tab) and tab.stored(:unsent, "board.unread") == "damaged"
}

test "the warning stays if the restored backup couldn't be saved" {
  tab = open_tab("/")
  tab.store(:unsent, "board", "damaged")
  read_stone(tab, "A7", "Ada", "Samuel")
  open_desk(tab)
  tab.set_storage_full(true)
  restore(tab, json.encode(invented.first_board()))
  tab.click("Replace it")
  tab.reload()
  expect warns_of_damage(tab)
}

// Every step comes first, while the damaged text is still there, and every step comes after a save.
test "each tab warns from any damage until a restore or a dismissal, whatever else is done" {
  set_time_limit(5m)
  step = Step.all[each(0..Step.all.size)]
  steps: [Step] = [:damage, step, :hand_in, step, :reload, :dismiss, :reload, step, :damage]
  (tab, other) = (open_tab("/"), open_tab("/"))
  var is_due = false
  for number, next in steps {
    next.carry_out(tab, number)
    if next is :damage | :restore | :dismiss { is_due = next == :damage }
    for each_tab in [tab, other] {
      expect warns_of_damage(each_tab) == is_due and not each_tab.is_visible("Dismiss this warning")
    }
  }
}
