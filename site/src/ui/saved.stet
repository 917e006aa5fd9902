// The board, as this browser keeps it. It stays in this file, so a screen can only get at readings
// with a visitor's `Receipt` or the keeper's `Key`.
import codec
import json
import locale
import storage
import extra/text_order
import ../board { Board, Card, Contribution, Label, Receipt, Record }
import ../closures { Subject }
import ../invented
import ../lock { Key, Lock }
import ../reading { Reader, Reading }
import ../refusals { VisitorRefusal }
import ../renaming { Renaming }

// The area `:unsent` survives a browser that's killed, as it is when a laptop's battery runs out.
// Stet's notice of a failed save can be dismissed for good, so the page has its own warning.
live slot = storage.slot("board", invented.first_board(), area: :unsent, shows_notice: false)
live damage_slot = storage.slot("was_damaged", false, area: :unsent, shows_notice: false)
live lock_slot = storage.slot("lock", Lock(), shows_notice: false)

pub live has_keeper = @lock_slot.value.is_set()
pub live warns_of_damage = @slot.is_unreadable or @damage_slot.value
pub live has_unsaved_work = @slot.has_failed or @damage_slot.has_failed or @lock_slot.has_failed
live board = @slot.value
pub live cards = in_plot_order(@board.cards())

pub fn card(id: Int) -> Card? { @cards.first_where(card => card.id == id) }

pub fn refusal(id: Int, reader: Reader, typed: Str) -> VisitorRefusal? {
  @board.refusal(id, reader, typed)
}

pub fn has_read_under_either_name(id: Int, reader: Reader) -> Bool {
  @board.has_read_under_either_name(id, reader)
}

pub fn current_name(receipt: Receipt) -> Reader? { @board.current_name(receipt) }

pub fn readings(receipt: Receipt) -> List<Reading>? { @board.readings(receipt) }

pub fn contribution(receipt: Receipt) -> Contribution? { @board.contribution(receipt) }

pub fn record(key: Key, id: Int) -> Record? { @board.record(key, id) }

pub fn backup(_key: Key) -> Text { json.encode(@board) }

pub fn records(key: Key) -> List<Record> {
  var all = @board.records(key)
  text_order.sort_by(edit all, it => it.label.plot)
  all
}

pub fn submit(id: Int, reader: Reader, typed: Str) -> Receipt {
  change(board => board.submit(id, reader, typed))
}

pub fn save_label(key: Key, id: Int?, label: Label) {
  change(board => board.save_label(key, id, label))
}

pub fn remove(key: Key, ids: [Int]) { change(board => board.remove(key, ids)) }

pub fn replace_board(key: Key, board: Board) {
  @slot.set(board)
  if not @slot.has_failed { dismiss_warning(key) }
}

// Any damaged text has to go too, or a reload would bring the warning back. The slot only moves it
// aside when the board changes, so that's done here. A slot with unsaved work would take that for
// another tab's save, and never write over it.
pub fn dismiss_warning(_key: Key) {
  retry_failed_saves()
  if @slot.is_unreadable
      and not @slot.has_failed
      and Storage.set(:unsent, "board.unread", Storage.get(:unsent, "board")) {
    _ = Storage.set(:unsent, "board", none)
  }

  @damage_slot.set(false)
}

pub fn set_aside(key: Key, id: Int, reader: Reader, is_set_aside: Bool) {
  change(board => board.set_aside(key, id, reader, is_set_aside))
}

pub fn close(key: Key, id: Int, subject: Subject, note: Str) {
  today = locale.local_date(Clock.now()) else panic("a browser knows its own time zone")
  change(board => board.close(key, id, subject, today, note))
}

pub fn reopen(key: Key, id: Int, subject: Subject) {
  change(board => board.reopen(key, id, subject))
}

pub fn rename(key: Key, renaming: Renaming) -> Int { change(board => board.rename(key, renaming)) }

pub fn choose_passphrase(passphrase: Str) {
  salt = codec.hex(Random.bytes(16))
  @lock_slot.change(lock => lock.choose(passphrase, salt))
  retry_failed_saves()
}

pub fn unlock(passphrase: Str) -> Key? { @lock_slot.value.open(passphrase) }

// A save makes the slot readable again, so any damage is noted first, even if this tab hasn't yet
// heard of it.
fn change<R: Owned, E>(make_change: pure fn(edit Board) -> R fails E) -> R fails E {
  @slot.read_again()
  if @slot.is_unreadable { @damage_slot.set(true) }
  outcome = @slot.change(make_change)
  retry_failed_saves()
  outcome
}

// A slot keeps what it couldn't save, and only tries again when it's changed.
fn retry_failed_saves() {
  if @damage_slot.has_failed {
    @damage_slot.change(_ => {})
  }

  if @lock_slot.has_failed {
    @lock_slot.change(_ => {})
  }

  if @slot.has_failed {
    @slot.change(_ => {})
  }
}

fn in_plot_order(take cards: List<Card>) -> List<Card> {
  text_order.sort_by(edit cards, card => card.label.plot)
  cards
}
