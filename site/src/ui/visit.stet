// Who is at the laptop, and what they're doing.
//
// None of this is saved or has an address, so neither a reload nor the Back button can bring one
// person's screen back for the next.
import ../board { Receipt }
import ../lock { Key }
import ../reading { Reader }
import ./saved

pub type Screen =
  | board
  | reading(id: Int, name: Text)
  | comparing(Receipt)
  | desk(Key)
  | record(key: Key, id: Int)

pub var screen = Screen.board

pub fn take_card(id: Int, name: Str = "") { show(:reading(id, name)) }

pub fn submit(id: Int, reader: Reader, typed: Str) {
  show(:comparing(saved.submit(id, reader, typed)))
}

pub fn open_desk(key: Key) { show(:desk(key)) }

pub fn open_record(key: Key, id: Int) { show(:record(key, id)) }

pub fn leave() { show(:board) }

fn show(next: Screen) {
  @screen = next
  Window.scroll_to("top")
  Window.focus("screen")
}
