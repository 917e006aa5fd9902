// The board, as this browser keeps it.
import codec
import storage
import extra/text_order
import ../board { Board, Card, Label, Receipt, Record }
import ../invented
import ../lock { Key, Lock }
import ../reading { Reader }

// The area `:unsent` survives a browser that's killed, as it is when a laptop's battery runs out.
live slot = storage.slot("board", invented.first_board(), area: :unsent)
live lock_slot = storage.slot("lock", Lock())

pub live has_keeper = @lock_slot.value.is_set()
pub live is_unreadable = @slot.is_unreadable
pub live board = @slot.value
pub live cards = in_plot_order(@board.cards())

pub fn card(id: Int) -> Card? { @cards.first_where(card => card.id == id) }

pub fn records(key: Key) -> List<Record> {
  var all = @board.records(key)
  text_order.sort_by(edit all, record => record.label.plot)
  all
}

pub fn submit(id: Int, reader: Reader, typed: Str) -> Receipt {
  @slot.change(board => board.submit(id, reader, typed))
}

pub fn save_label(key: Key, id: Int?, label: Label) {
  @slot.change(board => board.save_label(key, id, label))
}

pub fn remove(key: Key, ids: [Int]) { @slot.change(board => board.remove(key, ids)) }

pub fn replace_board(_key: Key, board: Board) { @slot.set(board) }

pub fn set_aside(key: Key, id: Int, reader: Reader, is_set_aside: Bool) {
  @slot.change(board => board.set_aside(key, id, reader, is_set_aside))
}

pub fn choose_passphrase(passphrase: Str) {
  salt = codec.hex(Random.bytes(16))
  @lock_slot.change(lock => lock.choose(passphrase, salt))
}

pub fn unlock(passphrase: Str) -> Key? { @lock_slot.value.open(passphrase) }

fn in_plot_order(take cards: List<Card>) -> List<Card> {
  text_order.sort_by(edit cards, card => card.label.plot)
  cards
}
