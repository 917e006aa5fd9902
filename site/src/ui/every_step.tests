// Each thing that can happen to the saved board, for the tests of its two warnings.
import json
import test_tabs { BrowserTab, css }
import ../invented
import ../steps { close, open_desk, read_stone, rename, restore, warns_of_damage }

pub type Step =
  | damage
  | reload
  | hand_in
  | add_stone
  | set_aside
  | rename
  | close_or_reopen
  | remove_stone
  | bad_restore
  | canceled_restore
  | restore
  | dismiss

// Each of these begins and ends at the board. `number` makes a new name or plot.
pub fn Step.carry_out(self, tab: BrowserTab, number: Int) {
  match self {
    :damage => tab.store(:unsent, "board", "damaged")
    :reload => tab.reload()
    :hand_in => read_stone(tab, "A7", "Reader {number}", "Samuel")
    else => {
      open_desk(tab)
      @carry_out_at_desk(tab, number)
      tab.click("Lock the desk")
    }
  }
}

fn Step.carry_out_at_desk(self, tab: BrowserTab, number: Int) {
  match self {
    :add_stone => {
      tab.click("Add a stone")
      tab.type("Plot", "E{number}")
      tab.click("Save")
    }
    :set_aside => {
      tab.click("Open B5")
      tab.click("Count the reading by Maud")
    }
    :rename => {
      tab.click("Open B5")
      rename(tab, tab.texts(css(".readings strong"))[0], "Maud {number}")
    }
    :close_or_reopen => {
      tab.click("Open C1")
      place = "Line 3, word 2"
      if tab.is_visible("Close {place}") { close(tab, place) } else { tab.click("Reopen {place}") }
    }
    :remove_stone => if tab.is_visible("Open C4") {
      for target in ["Open C4", "Remove", "Remove it"] { tab.click(target) }
    }
    :bad_restore => restore(tab, "\{}")
    :canceled_restore | :restore => {
      restore(tab, json.encode(invented.first_board()))
      tab.click(if self == :restore { "Replace it" } else { "Cancel" })
    }
    else => if warns_of_damage(tab) { tab.click("Dismiss this warning") }
  }
}
