// Things that people do at the laptop, for the page tests.
import test_tabs { BrowserTab, css }

pub fn take_card(tab: BrowserTab, plot: Str) { tab.click(css(".stone-card strong", text: plot)) }

pub fn hand_in(tab: BrowserTab, name: Str, typed: Str) {
  tab.type("Your name", name)
  tab.type("What you can see", typed)
  tab.click("Hand in my reading")
}

// Takes a card, hands in a reading and goes back to the board.
pub fn read_stone(tab: BrowserTab, plot: Str, name: Str, typed: Str) {
  take_card(tab, plot)
  hand_in(tab, name, typed)
  tab.click("Finish and hand over")
}

// Ada, Ben, Cy and Di each hand in one of these for A7, in that order.
pub fn read_a7(tab: BrowserTab, texts: [Str]) {
  for i, typed in texts { read_stone(tab, "A7", ["Ada", "Ben", "Cy", "Di"][i], typed) }
}

pub fn plots_in(tab: BrowserTab, stage: Str) -> List<Text> {
  tab.texts(css(".stage.stage-{stage} strong"))
}

pub const eliza =
  "In memory of\nEliza Thackray\nwife of Josiah\nborn 3 May 1791\ndied 9 Oct 1848\naged 57 years"

pub const ann_pardoe =
  "Ann Pardoe\n1799 - 1862 aged 63\nalso her sister\nHester\n1803 - 1880 aged 76"

pub fn open_desk(tab: BrowserTab) {
  tab.click("Keeper's desk")
  tab.type("Passphrase", "lychgate")
  if tab.is_visible("Passphrase again") { tab.type("Passphrase again", "lychgate") }
  tab.click("Open the desk")
}

pub const b5_flag = "In the agreed letters: Born 12 March 1810 and died 2 February 1871 makes 60 years, which doesn't fit “AGED 61 YEARS”."

// Closes a flag or a place on the record that's showing.
pub fn close(tab: BrowserTab, name: Str, note: Str = "") {
  tab.click("Close {name}")
  tab.type("Note (optional)", note)
  tab.click("Close it")
}

// Goes from the board to a stone's record.
pub fn open_record(tab: BrowserTab, plot: Str) {
  open_desk(tab)
  tab.click("Open {plot}")
}

// Each row under "Closed by the keeper", with its parts between bars.
pub fn closed_rows(tab: BrowserTab) -> List<Text> {
  List.filled_by(
    tab.count(css(".closures li")),
    i => tab.texts(css(".closures li:nth-child({i + 1}) > div > *")).join(" | "),
  )
}

// Goes from the board to C1's record, and closes both of its places.
pub fn close_c1(tab: BrowserTab) {
  open_record(tab, "C1")
  close(tab, "Line 5, word 3, letter 2")
  close(tab, "Line 3, word 2", note: "Flaked off.")
}

// Saves a file from the desk, going back there first from a record, and gives its text.
fn download(tab: BrowserTab, button: Str) -> Text {
  if tab.is_visible("Back to the desk") { tab.click("Back to the desk") }
  tab.click(button)
  tab.downloads().last()?.text() else panic("there was a download")
}

pub fn transcriptions(tab: BrowserTab) -> Text { download(tab, "Download the transcriptions") }

pub fn backup_from(tab: BrowserTab) -> Text { download(tab, "Save a backup") }

// Changes a reader's name, from the record that's showing.
pub fn rename(tab: BrowserTab, from: Str, to: Str) {
  tab.click("Change the name {from}")
  tab.type("Name", to)
  tab.click("Save")
}

// Chooses a backup to restore, from the desk.
pub fn restore(tab: BrowserTab, text: Str) {
  tab.add_file("board.json", "application/json", text.bytes)
  tab.type(css("input[type=file]"), "board.json")
}

// The warning has just these words, so it shows nothing that anyone typed, and has no button.
pub fn warns_unsaved(tab: BrowserTab) -> Bool {
  tab.texts(css(".alert[role=alert]")).has(
    "Some changes couldn't be saved on this device, and a reload would lose them. Visitors, please tell the keeper. Keeper, please save a backup."
  )
}

pub fn warns_of_damage(tab: BrowserTab) -> Bool {
  tab.screen().contains("The saved board couldn't be read")
}
