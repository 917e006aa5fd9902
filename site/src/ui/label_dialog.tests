import test_tabs { BrowserTab, css, open_tab }
import ../steps { open_desk, plots_in, read_stone, take_card }

with test_tabs

fn add_stone(tab: BrowserTab, plot: Str) {
  tab.click("Add a stone")
  tab.type("Plot", plot)
  tab.type("Where it is", "By the gate")
  tab.click("pointed")
  tab.click("Save")
}

test "a real stone takes its place in order, and gets a sketch and not a picture" {
  tab = open_tab("/")
  open_desk(tab)
  add_stone(tab, " A10 ")
  tab.click("Lock the desk")
  expect plots_in(tab, "unread") == ["A7", "A10", "C4"]
  read_stone(tab, "A10", "Ada", "ABCDEFGHIJ\nABCDEFGHIJ")
  read_stone(tab, "A10", "Ben", "ABCDEFGHIJ\nABCDE??HIJ")
  take_card(tab, "A10")
  expect tab.count(css(".picture")) == 0 and tab.count(css(".sketch .line")) == 2
  expect tab.attribute(css(".face"), "d") == sketch.outline(:pointed)

  // The lines run from 80 to 320, and the doubt is in the sixth and seventh tenths of the second.
  expect ["x", "width", "y"].map(name => tab.attribute(css(".doubt"), name) else "")
    == ["200", "48", "228"]
}

test "a plot number is needed, and can't be used twice" {
  tab = open_tab("/")
  open_desk(tab)
  add_stone(tab, " ")
  expect tab.is_visible("Give the stone a plot number.")
  tab.type("Plot", "a3")
  tab.click("Save")
  expect tab.is_visible("Another stone has that plot number.")
}

test "Escape closes the form after a refusal, and it starts afresh" {
  tab = open_tab("/")
  open_desk(tab)
  add_stone(tab, " b5 ")
  expect tab.texts(css(".problem")) == ["Another stone has that plot number."]
  tab.press("escape")
  expect tab.count(css("dialog")) == 0
  tab.click("Add a stone")
  expect tab.value("Plot") == "" and tab.is_focused("Plot") and tab.count(css(".problem")) == 0
}

test "a card can be edited without changing its plot" {
  tab = open_tab("/")
  open_desk(tab)
  add_stone(tab, "E1")
  tab.click("Open E1")
  tab.click("Edit the card")
  expect tab.value("Plot") == "E1" and tab.is_checked("pointed")
  tab.type("Where it is", "Under the oak")
  tab.click("Save")
  expect tab.is_visible("Unread · Under the oak")
}

test "clearing away the invented stones leaves the real ones, and their plots are free" {
  tab = open_tab("/")
  open_desk(tab)
  add_stone(tab, "E1")
  tab.click("Clear away the invented stones")
  tab.click("Clear them away")
  expect tab.is_visible("Nothing needs another look.")
  add_stone(tab, "A3")
  tab.reload()
  expect tab.texts(css(".stone-card strong")) == ["A3", "E1"]
  take_card(tab, "A3")
  expect tab.count(css(".picture")) == 0
}

test "a visitor is told if their stone is removed in another tab" {
  (visitor, keeper) = (open_tab("/"), open_tab("/"))
  take_card(visitor, "A7")
  open_desk(keeper)
  keeper.click("Open A7")
  keeper.click("Remove")
  keeper.click("Cancel")
  expect visitor.is_visible("Stone A7")
  keeper.click("Remove")
  keeper.click("Remove it")
  expect visitor.is_visible("The keeper has taken this stone off the board.")
  expect keeper.has_text(css(".summary"), "2 of 8 stones")
}
