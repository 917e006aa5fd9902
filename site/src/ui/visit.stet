// Who is at the laptop, and what they're doing.
//
// None of this is saved or has an address, so neither a reload nor the Back button can bring one
// person's screen back for the next.
import ../board { Receipt }
import ../lock { Key }
import ../reading { Reader }
import ../sheet { Draft, Sheet }
import ./saved

pub type Screen =
  | board
  | reading(id: Int)
  | comparing(Receipt)
  | desk(Key)
  | record(key: Key, id: Int)

pub var screen = Screen.board

// What's being typed on the reading screen. It's thrown away whenever the screen changes.
pub var sheet = Sheet()

// Counts the times that someone has walked away. A view that holds a secret forgets it each time.
pub var absences = 0

var last_touch = Clock.now()

// How long a screen may be left untouched before we assume that its person has walked away.
table patience(screen: Screen) -> Duration {
  :comparing(_)             => 1m
  :desk(_) or :record(_, _) => 3m
  _                         => 2m
}

task notice_touches {
  loop {
    await Window.wait_for(["pointerdown", "pointermove", "keydown", "input", "wheel"])
    hide_if_abandoned()
    @last_touch = Clock.now()
  }
}

// This asks the clock, since one long timer would stand still while the laptop's lid was shut.
task notice_absence {
  loop {
    await sleep(1s)
    hide_if_abandoned()
  }
}

// A reader may only have gone to look at the stone, so their typing is covered and not thrown away.
fn hide_if_abandoned() {
  if Clock.now() - @last_touch < patience(@screen) { return }
  @absences += 1
  @last_touch = Clock.now()
  match @screen {
    :board => {}
    :reading(_) => if not @sheet.is_covered { @sheet.cover() }
    else => leave()
  }
}

pub fn uncover(name: Str) { @sheet.uncover(name) }

pub fn write_name(name: Str) {
  if @sheet.shown() is some(draft) { @sheet.write(Draft { ..draft, name }) }
}

pub fn write_reading(typed: Str) {
  if @sheet.shown() is some(draft) { @sheet.write(Draft { ..draft, typed }) }
}

pub fn take_card(id: Int, name: Str = "") {
  show(:reading(id), focus: if name.is_empty() { "name" } else { "screen" })
  @sheet = Sheet(name: name)
}

pub fn submit(id: Int, reader: Reader, typed: Str) {
  show(:comparing(saved.submit(id, reader, typed)))
}

pub fn open_desk(key: Key) { show(:desk(key)) }

pub fn open_record(key: Key, id: Int) { show(:record(key, id)) }

pub fn leave() { show(:board) }

fn show(next: Screen, focus: Str = "screen") {
  @screen = next
  @sheet = Sheet()
  @last_touch = Clock.now()
  Window.focus(focus)
  Window.scroll_to("top")
}
