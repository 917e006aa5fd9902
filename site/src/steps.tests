// Things that people do at the laptop, for the page tests.
import test_tabs { BrowserTab, css }

pub fn take_card(tab: BrowserTab, plot: Str) { tab.click(css(".stone-card strong", text: plot)) }

pub fn hand_in(tab: BrowserTab, name: Str, typed: Str) {
  tab.type("Your name", name)
  tab.type("What you can see", typed)
  tab.click("Hand in my reading")
}

// Takes a card, hands in a reading and goes back to the board.
pub fn read_stone(tab: BrowserTab, plot: Str, name: Str, typed: Str) {
  take_card(tab, plot)
  hand_in(tab, name, typed)
  tab.click("Finish and hand over")
}

pub fn plots_in(tab: BrowserTab, stage: Str) -> List<Text> {
  tab.texts(css(".stage.stage-{stage} strong"))
}

pub const eliza =
  "In memory of\nEliza Thackray\nwife of Josiah\nborn 3 May 1791\ndied 9 Oct 1848\naged 57 years"

pub fn open_desk(tab: BrowserTab) {
  tab.click("Keeper's desk")
  tab.type("Passphrase", "lychgate")
  if tab.is_visible("Passphrase again") { tab.type("Passphrase again", "lychgate") }
  tab.click("Open the desk")
}
