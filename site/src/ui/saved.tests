import json
import test_tabs { BrowserTab, css, open_tab, wait }
import ../invented
import ../steps {
  backup_from, hand_in, open_desk, open_record, plots_in, read_stone, restore, take_card,
  warns_unsaved,
}

with test_tabs

fn tab_with_a_keeper() -> BrowserTab {
  tab = open_tab("/")
  open_desk(tab)
  tab.click("Lock the desk")
  tab
}

test "every screen warns of unsaved work, until it has all been saved" {
  tab = tab_with_a_keeper()
  tab.set_storage_full(true)
  take_card(tab, "A7")
  hand_in(tab, "Ada", "Samuel Orme")
  always(
    () => warns_unsaved(tab) and not tab.is_visible("Dismiss"),
    () => {
      tab.click("Finish and hand over")
      read_stone(tab, "C4", "Ben", "Phoebe Marsh")
      open_desk(tab)
      backup = backup_from(tab)
      expect backup.contains("Samuel Orme") and backup.contains("Phoebe Marsh")
      tab.click("Open B5")
      tab.click("Lock the desk")
    },
  )

  tab.set_storage_full(false)
  read_stone(tab, "C8", "Cy", "Jabez")
  expect not warns_unsaved(tab)
  tab.reload()
  expect plots_in(tab, "read_once") == ["A7", "B2", "C4"] and plots_in(tab, "disputed").has("C8")
}

test "a restore that couldn't be saved is warned of, even once the desk has locked" {
  var other = invented.first_board()
  _ = other.submit(2, Reader { name: "Ada" }, "Samuel")
  tab = tab_with_a_keeper()
  tab.set_storage_full(true)
  open_desk(tab)
  expect not warns_unsaved(tab)
  restore(tab, json.encode(other))
  tab.click("Replace it")
  expect warns_unsaved(tab)
  wait(181s)
  expect tab.is_visible("Take the next card") and warns_unsaved(tab)
}

test "the warning is in sight at the foot of a long record, even on a phone" {
  tab = tab_with_a_keeper()
  tab.resize(390, 800)
  tab.set_storage_full(true)
  open_record(tab, "C1")
  tab.click("Count the reading by Priya")
  expect tab.bounding_box(css(".masthead")).y < -800.0
  expect tab.bounding_box(css(".unsaved")).y == 0.0 and not tab.overflows_horizontally(css("html"))
}
