// The board, as this browser keeps it. It stays in this file, so a screen can only get at readings
// with a visitor's `Receipt` or the keeper's `Key`.
import codec
import json
import storage
import extra/text_order
import ../board { Board, Card, Label, Receipt, Record, Refusal }
import ../invented
import ../lock { Key, Lock }
import ../reading { Reader, Reading }

// The area `:unsent` survives a browser that's killed, as it is when a laptop's battery runs out.
live slot = storage.slot("board", invented.first_board(), area: :unsent)
live lock_slot = storage.slot("lock", Lock())

pub live has_keeper = @lock_slot.value.is_set()
pub live is_unreadable = @slot.is_unreadable
live board = @slot.value
pub live cards = in_plot_order(@board.cards())

pub fn card(id: Int) -> Card? { @cards.first_where(card => card.id == id) }

pub fn refusal(id: Int, reader: Reader, typed: Str) -> Refusal? {
  @board.refusal(id, reader, typed)
}

pub fn has_read(id: Int, reader: Reader) -> Bool { @board.has_read(id, reader) }

pub fn readings(receipt: Receipt) -> List<Reading>? { @board.readings(receipt) }

pub fn record(key: Key, id: Int) -> Record? { @board.record(key, id) }

pub fn backup(_key: Key) -> Text { json.encode(@board) }

pub fn records(key: Key) -> List<Record> {
  var all = @board.records(key)
  text_order.sort_by(edit all, it => it.label.plot)
  all
}

pub fn submit(id: Int, reader: Reader, typed: Str) -> Receipt {
  @slot.change(board => board.submit(id, reader, typed))
}

pub fn save_label(key: Key, id: Int?, label: Label) {
  @slot.change(board => board.save_label(key, id, label))
}

pub fn remove(key: Key, ids: [Int]) { @slot.change(board => board.remove(key, ids)) }

pub fn replace_board(_key: Key, board: Board) { @slot.set(board) }

pub fn set_aside(key: Key, id: Int, reader: Reader, is_set_aside: Bool) {
  @slot.change(board => board.set_aside(key, id, reader, is_set_aside))
}

pub fn choose_passphrase(passphrase: Str) {
  salt = codec.hex(Random.bytes(16))
  @lock_slot.change(lock => lock.choose(passphrase, salt))
}

pub fn unlock(passphrase: Str) -> Key? { @lock_slot.value.open(passphrase) }

fn in_plot_order(take cards: List<Card>) -> List<Card> {
  text_order.sort_by(edit cards, card => card.label.plot)
  cards
}
