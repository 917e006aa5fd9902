// The board holds the stones and their readings. This file has what's saved, and each thing that's
// done to it has a part in board/.
//
// The readings are private to this module: a `Card` has none of their letters, and getting them
// takes a visitor's `Receipt` or the keeper's `Key`. Only the `Key` gets a stone's closures, which
// have the keeper's notes.
import json { Json }
import time
import unicode
import ./closures { Closure, Note, Subject }
import ./doubts { Doubt }
import ./lock { Key }
import ./marks
import ./places { Place }
import ./reading { Reader, Reading, same_reader }
import ./refusals { KeeperRefusal, VisitorRefusal }
import ./renaming { Renaming }
import ./study { Flag, Stage, Study }

part board/labels, board/cards, board/handing_in, board/receipts, board/records
part board/close_and_reopen, board/name_changes, board/proofs/name_changes

// Aligning two readings takes time for every pair of their letters, so their length is limited.
pub const longest_reading = 1000
pub const longest_name = 40

pub type Shape = round | pointed | shouldered | square

// What a visitor is told in order to find a stone.
pub data Label is Json { plot: Text, whereabouts: Text, shape: Shape, is_invented: Bool = false }

data Stone is Json { label: Label, readings: List<Reading> = [], closures: List<Closure> = [] }

pub type Board { stones: Map<Int, Stone> = Map(), next_id: Int = 1 }
  // Nobody reads a stone twice. By then they have seen what the others wrote.
  claim every _, stone in @stones { has_different_readers(stone.readings) }
  claim every id, _ in @stones { id < @next_id }

pub fn Board.new() -> Board { Board {} }

type Saved { stones: Map<Int, Stone>, next_id: Int }
pub Saved is Json

// A saved board that breaks the rules above isn't loaded.
pub Board is StandIn {
  fn stand_in(self) -> Saved { Saved { stones: @stones, next_id: @next_id } }

  fn from_stand_in(take saved: Saved) -> Board? {
    if saved.stones.any((id, stone) => id >= saved.next_id or repeats_a_reader(stone.readings)) {
      return none
    }

    Board { stones: saved.stones, next_id: saved.next_id }
  }
}

// This compares as `is_same_as` does, but works out each name's identity only once.
fn repeats_a_reader(readings: [Reading]) -> Bool {
  claim result == not has_different_readers(readings)

  identities = readings.map(reading => reading.reader.identity())
  for later, identity in identities {
    if identities[..later].has(identity) { return true }
  }

  false
}

spec fn has_different_readers(readings: [Reading]) -> Bool {
  every later in 0..readings.size {
    every earlier in 0..later {
      readings[earlier].reader.identity() != readings[later].reader.identity()
    }
  }
}
